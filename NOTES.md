# Notes

## Open questions about the spec
1. **Does a sanitized pile stay sanitized once it cools?** Here it does, since compost cures before
   it leaves. A cool or unread day only breaks a run that isn't finished.
2. **Do parts of days count?** Not here. The day that material arrives doesn't count, and nor does
   today, since a cool reading may still come. So three days means three whole calendar days.
3. **Which requirements apply after they change?** The current ones, to every pile and all of its
   readings. So raising them can take sanitation away, and lowering them can grant it.
4. **May a mistaken batch or merge be struck out?** Here a supervisor may, and the piles get back
   what they had earned. The service can't tell that from striking out a real one. It keeps who did
   it and why, for an auditor to judge.
5. **May supervisors do yard work, and may workers read the history?** Here both may. So one
   supervisor can record the readings that they then approve a release on.

## What must always hold
1. No compost leaves without an unbroken run of hot days that has the required turns. A cool day or
   a day without readings breaks the run.
2. Fresh material or a merge starts the count over, whatever the parts had earned.
3. No more is released than was weighed in, less what was lost, even across merges, corrections and
   simultaneous approvals.
4. Only a supervisor approves a release, sets the requirements or corrects a record. An auditor
   changes nothing, and someone without a token sees nothing.
5. Every change is in the history with who made it, and nothing there is ever altered or lost.
