# Reviews

## 2027-01-07, of a543f93
**No bug found.** Five things below are for the owner to decide.

### What I tried
- I read the planner and the tests' model against SPEC.md and the tickets.
- 41,000 random runs against that model and the tests' rule checks, with up to 14 components in
  place of 7. They had groups inside groups, many moves at once, failures, detaches and repeated
  declarations. None differed, broke a rule or got stuck.
- A real importer, built and released: README.md's example, and ids or stages that are optionals
  (none among them), variants, records, lists, empty texts and the extreme Ints.
- A step reported after its id was detached and used again, which is refused.
- 25,000 and 100,000 members in wide, deep, bushy and one-to-a-parent trees, and in a chain that was
  attached from the bottom up, with wishes in shuffled order. Declaring took 1 to 3.5 times as long
  as attaching. A ladder of 100,000 stages was quick too.

### For the owner to decide
Each of these was seen. The ladder is created, visible, active, and window has the children inbox,
search and help in the group pages.

1. **Going from a wide screen to a narrow one is refused.** Pages is declared from active, inbox is
   active and search is visible. Declaring pages from visible fails with `group_in_use`. That's the
   use that the last ticket opens with, and NOTES.md already asks about it. README.md's way round
   it, by caps, has three catches that it doesn't mention:
   - It wipes the caller's own caps, and no call reads a cap. Help was capped at off and had asked
     last for active. The steps created it, and then made it active in place of inbox.
   - The page that's left uncapped needn't be the one that stays. Search had asked for visible after
     inbox asked for active. Once the caps were removed, inbox went down to created, search came
     back to visible, and nobody was active.
   - If one page's exit fails, the declaration stays refused, under every parent, until that exit is
     retried and completed.
2. **Closing a popup destroys a page that hasn't reached it yet.** Inbox is active. Move it to a
   popup that's still off, and detach the popup. Inbox's status gave window as its parent, but it
   exits every stage and is forgotten, and no call can stop that. NOTES.md has this rule. Should the
   move be canceled instead?
3. **A parent's step costs time for each child, even one that's off and has no wish.** A root that
   went between visible and active 1,000 times took 0.2 seconds with 1,000 such children, and 32
   seconds with 100,000. That's 32 ms for each step, though no child took one. README.md says that a
   call visits only what it could affect, and gives 1 to 3 microseconds for an average step. The gap
   that it does name is as it says: a chain built by moves took 2 seconds at 10,000 deep, and 11 at
   20,000.
4. **An old failed exit stalls a later switch.** Inbox's exit from active fails, and its wish is set
   back to active. Later search asks for active, and stops below the exclusive stages. Nothing more
   comes until inbox is retried. README.md says so, and it's the stall that a ticket had mended for
   a detach, but not for a switch.
5. **Twin trees accept each other's step.** Two trees were given the same calls. The second accepted
   the first's step as completed, and then refused the report that its own had failed, so its level
   was wrong. The owner has already chosen to keep this limit.

## 2027-01-07, of c1e18a4
**No bug found.** This review looked where the one above didn't. Four more things are for the owner
to decide. It didn't check README.md's part on proofs.

### What I tried
- 300,000 random runs on up to eight components, judged without the tests' model, which could share
  a mistake with the code. From 2.6 million points in them, I ran the tree to its end twice, with
  reports in random order. Once every step was completed, and once some steps failed every time
  until all were retried at the end.
  - No run looped, and both ways ended alike, at the levels and parents that the wishes give.
  - With no failure and no further change, nothing came down and climbed again unless it or an
    ancestor was moving.
- An importer that says `must only panic explicitly`, released with eight pairs of id and stage
  types. They included recursive variants, arrays, the largest u64, texts that look alike, Decimals
  and `()`, with ladders of one stage and a group whose name is empty.
- A web page that keeps a tree in its state, and importers built for JavaScript and WebAssembly. On
  eight large jobs, those two took as many steps as the native build. JavaScript was 4 to 13 times
  slower.
- 16 jobs with 25,000 and 100,000 components, such as closing every page in turn, flattening a
  chain, canceling many waiting moves, and passing each window's page to the next window. All took
  about 3 seconds or less, apart from item 4. Memory stayed flat while pages came and went.

### For the owner to decide
Each of these was seen, and follows from the rules as they're written. The ladder is created,
visible, active.

1. **A page can be destroyed for one that's moving away.** Pages is declared from created, waiting.
   Player is active under the root right, and inbox, which asked later, is active under the root
   left. Set the root popup, which is off, to active. Move inbox to popup, and then player to left.
   Player exits active, visible and created, and enters them all again. Inbox outbids it under left,
   though inbox is only waiting to leave, and takes no step. Declared from visible, player is hidden
   and shown again. README.md says that a move lowers a component "only as far as it has to". Should
   player just wait where it is?
2. **A page that failed to load can take the screen later, unasked.** Pages is declared from
   visible, waiting, and inbox is active under window. Search asks for active, and its entry into
   visible fails, so inbox comes back. Later, cap window at off, run, remove the cap and run. Now
   search is active and inbox is created, with no retry and no new wish. Search's exit from created
   forgot its failure, and it's still the last to have asked.
3. **A failed entry above the first exclusive stage leaves nobody active.** Start as in item 2, but
   let search's entry into active be the one that fails. Search stays visible and the holder, inbox
   stays created, and no step comes. README.md's rule for who competes says so, but a user may
   expect the old page back, as it is after a failed entry into created or visible.
4. **Trying a refused declaration after each report is slow in a large group.** With every page
   visible, I capped all but one at created, as README.md says, and tried to declare the group from
   visible after each reported exit. That took 0.4 seconds for 10,000 pages, and 67 seconds for
   100,000, since a refusal also costs time for each member. Only the caller can avoid it, by
   waiting until all the exits have been reported.
