# Notes

## Open questions
SPEC.md doesn't say how the master is marked up, so these are decisions for the owner to confirm.

- **How is a passage tagged?** By DocBook's own `condition` attribute, as in
  `condition="drive=traction,gearless and door=center"`. There is no "not", so a new type never
  gets a passage that was written before it existed.
- **What links a warning to a step?** It is inside the step, or either one refers to the other. The
  link counts even if the cut removes the reference itself, which is the safer reading. A warning
  that only stands next to a step, or refers to a whole procedure, isn't linked.
- **What are alternative passages?** Siblings with the same `role="choice:NAME"`, and the steps of
  a `stepalternatives` in which any step is tagged. A manual that is left with none or several is
  withheld, and not just reported.
- **What if an order names a type that the master never does?** It is probably misspelled, and its
  manual would silently lack whole procedures, so it is withheld. A type with no passages of its
  own therefore has to be named in some condition.

## Rules that must always hold
1. A passage is in my manual exactly when its own condition and all the enclosing ones hold.
2. I never get a manual that has a step but lacks a warning linked to that step.
3. Every reference in my manual points to something in that same manual.
4. Where the master offers alternatives, my manual has exactly one of them.
5. My steps are numbered without gaps, and a reference to a step gives that step's number.
6. A passage is reported as unused exactly when no order uses it.
7. A withheld manual isn't in the output folder, even from an earlier run, and no manual there is
   half written.
