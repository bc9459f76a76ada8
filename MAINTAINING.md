# Maintaining randomstrings
This page is for those who change the package. [README.md](README.md) is for its users, and
[NOTES.md](NOTES.md) has the rules that a change has to keep.

## Where things are
The rules become a graph, whose walks are the valid strings. The walks are counted and numbered, and
a draw picks a number. Each file begins by saying what it's for.

| Where | What's there |
|-|-|
| randomstrings.stet, campaign.stet, core/rules.stet | What an importer uses |
| core/ambiguity.stet | The search for a text that has two spellings |
| core/fragments.stet, alphabet.stet, states.stet | The way from the rules to the graph |
| core/walks.stet | The counting and numbering of walks |
| core/sampling.stet, remaining.stet, risk.stet | Fair numbers, a campaign's unused ones, and the risk of a collision |
| core/reader.stet | The way from a text back to its symbols |
| core/validity.stet, checker.stet, tests/model.tests | Three separate readings of the rules: for claims, for the check on every call, and for tests. Never merge one with the code that it checks. |
| core/proofs/, proved.stet | The lemmas, and the laws about the caller's source of bytes |
| tests/, core/*.tests | The tests, with their shared rules in tests/samples.stet and their helpers in tests/helpers.tests |
| test/ | Scripts that run rules of real size, and time them |
| slow/ | Scripts that try the package from another project |

## Checking a change
The gate is `stet prove --thorough`, and then `stet test --thorough --scripts`. It doesn't run slow/,
which takes some minutes. So after you change a proof or an example in README.md, also run
[slow/importer.sh](slow/importer.sh) and [slow/constant.sh](slow/constant.sh).

## What the proofs need
A proof can pass here and still fail in someone's program, which then can't be released. There are
two causes, and comments in the code name the one that gave it its shape.

### Importers
A program that imports the package proves again the claims that it relies on. It doesn't get the
long searches that are saved in proofs/found/, and its plain `stet prove` gives up sooner than our
gate does. So some proofs have steps that the gate doesn't need, and some code has a loop with an
invariant in place of a `map`.

`stet prove --prune` keeps a step that has a comment, but not the others in its block, so read its
diff and put those back. Only the scripts in slow/ show whether an importer needs a step.

### Constants
An importer may keep a generator or a campaign in a constant, which is worked out when their program
is built. A constant has to meet its type's claims, so the code that works it out is proved a second
time, and that proof takes less for granted:
- It doesn't suppose that a closure returns, or a function that a type's claim calls. So code that
  may panic is called from a loop, and not from `map` or `group_by`, and a type's claims call spec
  functions.
- It can't use the invariants of a loop that counts calls, as with `below.calls.size`. So what it
  needs from such a loop is a claim of a type.

[core/proofs/constants.stet](core/proofs/constants.stet) has a constant of each kind, so that the gate
makes this second proof too. If you add a call that builds or changes one of our types, make it there.
