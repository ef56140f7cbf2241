# A map of the tests
**tests/ has Stet tests,** which `stet test` runs on simulated threads and time, so that a failure repeats exactly. **test/ has scripts,** which `stet test --scripts` also builds and runs. Write a script only for what needs real threads, real time, millions of documents or a program of its own.

## Tests
| File | What it does |
|-|-|
| families.tests | Gives worked examples of each call, and checks that long lists of prohibitions aren't searched again and again |
| tests/sequences.tests | Compares generated calls on one thread with the model |
| tests/races.tests | Simulates several threads. Some order of their calls, one at a time, has to explain every answer |
| forest/depth.tests | Checks that trees stay shallow, and that searches leave shortcuts |
| forest/rebuilds.tests | Checks that a list rebuilds just its own groups, once |
| forest/routes.tests | Compares the search for another route with the model |
| forest/turns.tests | Simulates the lines in which calls take turns |
| demo/main.tests | Checks what the demo prints |

The other files in tests/ are helpers. steps.tests draws calls, requests.tests performs them, and judge.tests judges their answers by the plain model in model.tests. The model must share no code with the package, and keeps its rule for one match apart from its rule for a list.

## Scripts
| File in test/ | What it checks |
|-|-|
| stress.stet | The answers that eight threads get, on up to a million documents |
| corrections.stet | What's left when eight threads make decisions and take them back |
| whole_merges.stet, whole_withdrawals.stet | That three readers never see half a merge or half a withdrawal |
| whole_rejections.stet | That a scanner can't undo a rejection by repeating its match |
| lists.stet | That long lists take seconds at most, and that a scanner can't keep a document in a ring |
| stopped.stet | That a list whose task is stopped is rejected whole or not at all |
| turns.stet | That readers and reviewers get their turn, and that neither a slow reader nor a stopped one stalls corrections |
| unrelated.stet | That other groups can be merged and read while one is locked |
| listing.stet | That `groups()` holds up merges only while it copies |
| large.stet | That each of 20 million documents has its own node, and that a correction's time doesn't go with the collection |
| importer.sh | That a program can add the package and list its ports, but can't change the nodes itself |
| own_provider.sh | That such a program can't supply a collection of its own |
| readme.sh | That each example in README.md runs, and prints what the page says |

The scripts' shared helpers are in test/support/.
