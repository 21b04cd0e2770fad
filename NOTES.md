# Notes

## Open questions
- Does an arm on a needed lever count as one that "can reach" a job? Here it does if another arm
  will take the lever over. Otherwise the job goes to the most willing of the rest.
- May the head choose the arm? Here naming an arm only makes it more willing, so a keener arm can
  still take the job.
- Should the arms remember from one run to the next? Here they remember from shift to shift, and
  nothing is saved.

## What must always hold
1. An arm holds one thing at a time, and nothing is in two arms at once.
2. An arm never lets go of a needed lever without handing it over.
3. Each job goes to the most willing arm that can reach it.
4. When nobody takes a job, I'm told why.
5. An unfair assignment may be forgiven, but it's never forgotten.
6. No train goes by unless its levers are held.
7. However badly I've treated my arms, I can still get the train through.
