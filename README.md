# toggles

Finds which switches to press to reach a target, when each switch flips or cycles several indicators at once. SPEC.md describes it.
