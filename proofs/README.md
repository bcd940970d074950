# Where the proofs are
The top README.md says what's proved. A claim stands at the top of the function that it's about, so start with those on `analyze` and `Report.regressions` in benchshift.stet. proved.stet, beside it, has two more laws: one for a single outlying build, and one for controls that never move. A term that describes the work of just one module is defined in that module. Everything else is here, including every lemma.

| File | What it has |
|-|-|
| input_terms.stet | The terms for what `analyze` accepts, and for each build's time. |
| report_terms.stet | The terms for a history in a report. |
| yardstick_terms.stet | The terms for a history that has a yardstick. |
| shift_terms.stet | The terms for one benchmark's shifts. |
| one_outlier.stet | The lemmas for the first law. |
| steady_controls.stet | The terms and the lemmas for the second law. |
| flat_times.stet | Lemmas that times which never move have no change. |
| from_subjects.stet | Lemmas that what's known of the subjects carries over to their histories. |
| shifts_apart.stet | Lemmas that shifts are still apart once they're sorted. |
| fixes_marked.stet | Lemmas that marking the fixes changes nothing else. |
| ranges.stet | Lemmas about ranges of builds. |
| found/ | Proofs that took a long search. `stet prove` writes these, and they're to be committed. |
