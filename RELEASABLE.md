# Keeping callers releasable

A program that adds this package has to be proved before it can be released, and Stet then proves the package again, in a different way from here. So code that passes the gate can still stop every caller from shipping. **Only slow/callers.sh shows that.** Run it after any change to the code, the proofs or Stet.

The rules below work around what look like gaps in Stet's prover, and were found by experiment. They make some code look as if it could be simpler. Each such place has a comment that names its rule, and `git grep -n "RELEASABLE.md, rule"` lists them. If a later Stet passes slow/callers.sh without a rule, that rule can go.

## 1. Don't rely on a `proved require` in a parallel closure
This is about the functions that are called by a closure that's given to `map_batches`, `BatchedRows.build` or `parallel`. In a caller's proof, Stet may forget what it knew about the values that the closure captured, and then it can't show that a `proved require` about them is met. That's likeliest if the closure can fail. If it can't, the proof may still take too long for the brief search that follows a caller's edit. The few such `proved require`s that are left are in closures that can't fail, and are quick to prove.

- If the condition is cheap to test, use a plain `require`, which runs once for each batch.
- Otherwise give it a name with `spec`, and make it the condition of a claim, as in `claim if is_ready { … }`. The function that starts the pass shows that it holds, so nothing less is proved.

## 2. Give a parallel pass's results a type that has a `where`
This is about passes that can't fail. If the type has no `where`, `parallel` stores the results by code that proofs don't look inside. Stet follows all the code that a `const` could run, so a caller who keeps plans in one couldn't be proved. It doesn't matter what the `where` says.

## 3. Search a slice with `find_where`, and not with `find`
Proofs don't look inside `find` either, so it does the same harm to a caller's `const`. It's safe in a spec function, which never runs.

## 4. Leave a slow proof its hints
A caller doesn't get the proofs that are saved in proofs/found, and has to find each one again. So a proof that only just passes here may fail there, and a fact that it doesn't strictly need may be what makes it quick enough.
