# The proofs
Nothing in this folder runs, and users can't import it. `stet prove` proves all of it, along with the claims that sit beside the code. The package's README.md says in plain words what's proved.

Start with the three files that the claims are stated in, and then read the laws.

| File | What it has |
|-|-|
| rules.stet | What one step or one change of cost may do. `Scheduler.step` is proved to keep these rules. |
| traces.stet | A long run as a list of such changes, and the reports that it calls for. |
| future.stet | What it means never to break a promise. |
| laws/ | What follows over several calls, with a file for each subject. No other file depends on these. |
| moves.stet | A run restated one tick at a time, for repeats.stet and laws/stops.stet. |
| repeats.stet | Why a forecast can stop once the schedule has repeated. |
| trial.stet | The part of the scheduler that applies repeats.stet to a forecast's own run. |
| demand.stet | Why a light load never breaks a promise. |
| found/ | Long searches that `stet prove` has saved. |
