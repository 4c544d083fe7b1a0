# Notes

## Rules that must always hold
1. **Picking up never changes my result.** A saved stream is reused only if the commands and declared
   inputs of its stage, and of every stage before it, are unchanged.
2. **A failure is never remembered as a result.** A stream is saved only if its stage and every stage
   before it finished successfully.
3. **Part of a stream never passes for all of it,** whether its reader left, the run was interrupted
   or the copy was damaged.
4. **It never takes more disk than I allowed,** not even for a moment in the middle of a run.
5. **The space goes to the streams that save me the most time for their size.**
6. **I don't sit through a stage that I needn't.** A run starts from the latest saved stream that's
   still valid, and says why.
7. **Saving never breaks my pipeline.** Each stage gets the bytes that a shell's pipe would give it,
   even when there's no room for a copy.
