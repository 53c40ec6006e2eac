# Notes

## Open questions about the spec
- **Is a sum over a group with a gap "treating missing data as zero"?** Silently, it would be. With no
  answer at all, one dead host would hide a whole region. So an aggregate uses the series that have
  data, and is marked as partial, as is everything that's computed from it.
- **Does a series with no data at the moment count towards an ambiguous match?** Here it does. Pairing
  goes by labels alone, so that a gap can't change what's divided by what. The price is that series
  which never overlap in time, such as two versions of a service, can still clash.
- **May one series match several?** The spec only forbids several against several, so it may, on either
  side, with no extra syntax.

## Rules that must always hold
1. A restart never gives me a negative rate: a counter that drops has started again from zero.
2. Missing data is never shown or counted as zero, and I'm told when an answer leaves some out.
3. Arithmetic only combines series whose labels match, and misses no such pair.
4. If several series on the left match several on the right, I get no numbers. I'm shown the operator
   that's responsible, and the labels that clash.
5. An answer uses the samples in its window, and none from before or after it.
6. Each step of a period has the answer that I'd get by asking about that moment alone.
7. The order of my files, and of the samples in them, makes no difference to an answer.
