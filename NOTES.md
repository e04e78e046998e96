# Notes

## Open questions
- **Which country's rules?** SPEC.md doesn't say. Its wording is British, so traffic keeps left and
  the rules are a simplified part of the Highway Code.
- **Should missed mistakes be remembered between runs?** "Later scenes" is taken to mean later in
  the same lesson. Nothing is saved.

## Rules that must always hold
1. Nobody is blamed unless their path crossed that of someone who had priority and was close enough
   to be affected.
2. If I name a real violation I get the credit, once, whether or not the scene planned it.
3. Two road users are never each told to wait for the other.
4. Everything that I need to judge a violation was on the screen before it happened.
5. A kind of mistake that I missed comes back before the lesson ends.
6. Road users who aren't making a mistake keep to the rules, and nobody drives through anybody.
