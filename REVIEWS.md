# Reviews

## 2027-01-08, at 86d00ab

I found two bugs, and neither is in the scheduling, the scores or the cuts. All was tried on the built page, in Chromium.

### Bugs

**1. With the browser's storage full, opening a code destroys the evening that it replaces.** That's rare, but other pages of the same site share the storage.

- **Input:** open the finished sample, `AwICAAEAAQICEwAMCgUADREIARgBICEYCSgpEDEAGTAxIDIQAggKEQMxQW5hCkJlbgpDbGVvCkRldgpFbWkKRmlubgpHdXP6KE3J`. Fill localStorage with other keys until it takes no more. Open `AgICAAEAAQICEwAMCgVBbmEKQmVuCkNsZW8KRGV2CkVtaQpGaW5uCkd1c7sBUFk` by Open a code, and reload. A link does the same.
- **Right:** the evening with 13 scores can still be had, since README.md says that it "is kept in your browser with its scores". If it can't be kept, the host is told so before it's lost.
- **Seen:** the page says "Your last one is under “Open a code”", and also "Your changes couldn't be saved on this device", which suggests that a reload goes back to the old evening. After the reload the new evening shows, Open a code lists nothing, and the 13 scores are gone.

**2. A double click on a player's Remove button removes the next player too.**

- **Input:** in the sample with no scores, at 1280 × 800, scroll until Cleo's row is about 600 pixels down, and double-click Remove Cleo. A double tap at 390 × 800 does the same.
- **Right:** only Cleo goes. Nobody chose Dev, and the page ignores the second click wherever I saw another score button move under it.
- **Seen:** Cleo and Dev both go, with no notice, and the evening is planned for five. It takes two Undos to get both back. With scores, the page asks first, and the double click removes nobody.

### For the owner to decide

These are as README.md or the ticket says, but could hurt a host.

- **A cut can say that it worked when no match changes.** In the finished sample, cutting Final to 3 says "Final is cut to best of 3", while #13 stays a best of 5 and offers only 3–0, 3–1 and 3–2. A made-up score has to be cleared first. This is README.md's open question.
- **The evening's first score can't be for a cut series.** With 4 players and no groups, score #1, cut both stages, and clear #1 to enter it as 1–0. Both cuts go, and the notice only says "#1 has no score now". So an evening of one match can never be cut.
- **The host's own older link replaces the live evening in every tab.** Share after one score, enter eight more, and open that link in a new tab. The first tab drops to one score with no notice. Only the new tab says that the other evening is under Open a code.
- **Two earlier evenings that differ only by a cut look the same** under "Evenings that you had before".
- **Scores that the host agreed to clear are gone after a reload,** since Undo doesn't outlast one, and that evening isn't listed to bring back.
- **Above 12 players, a format that could fit may be said to run over.** Take the sample with 15 players, 4 screens, 3 h 15 min, 3 groups and group winners through. It "Runs 10 min over", ending at 22:25. The search that smaller parties get finds an order that ends at 22:05.
- **Formats that fit took 23 s** for 32 players, 8 screens, 12 hours, 5-minute games and 1 minute to swap.

### What else I tried

- About 4,500 random scores, corrections, cuts, Undos and reloads, in 117 evenings of 2 to 13 players. After each, the copied order of play matched a model written from the tickets, in its names, tie-breaks, lengths, times and top three. Nobody was on two screens, nothing started later than planned, and each link showed the same in another browser.
- Double clicks and taps on scores, and canceling changes to the players, the evening and the format.
- Scoring in two tabs, with one frozen or brought back by Back, and Back after following a link.
- Names with emoji, markup, commas, control characters and right-to-left letters, through a reload.
- 32 players with 559 matches, and an evening that lasts 338 days.

I didn't try printing, dragging a player, or another browser.

## 2027-01-08, again, at 91f5f6a

This looks where the review above didn't. I found three bugs, and none is in the times or in the scores that are kept. All was tried on the released page, in Chromium. The code hasn't changed since that review, so its two bugs stand.

### Bugs

**1. With Hebrew or Arabic names, Order of play shows the loser as the winner.**

- **Input:** choose 2 players and no groups, and name them דנה (Dana) and יוסי (Yossi). Enter 3–1 for Dana, and open Order of play. That evening is `AwAAAAEAAQICEwAMCgUAAQMJ15PXoNeUCteZ15XXodeZsUJo8g`, and `AwAAAAEAAQICEwAMCgUAAQMJ2LPYp9ix2KkK2LnZhNmKLcK6Ww` is the same with Arabic names.
- **Right:** from left to right, the row reads "Dana v Yossi · Dana won 3–1", as it does with Latin letters. The page accepts these names, and Dana won.
- **Seen:** it reads "Dana v Dana · Yossi won 3–1", while the line above says that Dana is champion. It's the same under the print styles, and beside Screen 1 with the clock at 19:05. The row's text is in the right order, so this only shows in a picture or in the words' positions.

**2. On a wide window, Order of play cuts off the names of the rounds with second chances.**

- **Input:** in the sample, choose 8 players, no groups and Two lives each. Open Order of play at 1280, 1440 or 1920 pixels wide.
- **Right:** "Winners' round 1", "Losers' round 3", "Decider, if needed" and so on, as at 1200 pixels and on paper. The number is all that tells one round from the next, and the row has room to spare.
- **Seen:** 12 of the 15 rows say "Winners' rou…", "Losers' roun…" or "Decider, if n…", and there's no tip with the rest. The font was Liberation Sans, which has Arial's widths.

**3. If another tab removes a player during a move, the wrong player is moved.** That's rare.

- **Input:** open the sample in two tabs. In the first, click Cleo's handle to pick her up. In the second, remove Ana. In the first, click Finn's handle to put Cleo there.
- **Right:** Ben, Dev, Emi, Finn, Cleo, Gus, or else the move is called off. Nobody picked up Dev.
- **Seen:** Ben, Cleo, Emi, Finn, Dev, Gus. A screen reader is told "Dropped Cleo, 5 of 6". A drag with the mouse moves Dev too.

### For the owner to decide

- **Group-mates can meet in their first knockout match,** since README.md only keeps them apart in the opening round, and a bye skips that. Take the sample with 9 players, 3 groups and everyone through. The opening round has one match, and #13 is 1st in Group C v 2nd in Group C.
- **On landscape A4, a tall bracket prints after a blank sheet, and breaks through a match.** With 12 players and no groups, sheet 2 is empty, and #4 has its time on sheet 3 and its players on sheet 4. Nothing is lost, and in portrait a bracket of 20 fits one sheet.
- **On a phone under 364 pixels wide, Bracket and clock is wider than the screen.** "Winning it all" sticks out, and at 320 a notice runs off the edge. The tickets only ask for 390.

### What else I tried

- 1,026 draws of 2 to 32 players, with random series and screens. Fewest games, Longest wait and First one out matched a model that plays out each player's results. No cards overlapped, each bracket had a line for every winner and bye, the Byes figure matched the cards, and no group-mates met in the opening round.
- About 9,800 random uses of the controls on all four tabs, with bad input among them. Nothing panicked, and the page, checked every 60 steps, matched a fresh one opened from its code.
- 72 uses of Use, after sorting and paging. Each gave a format that fits, with the figures that its row showed.
- Moving a player by mouse, finger and keys, with scores and without, canceled, undone, and with a new name half entered.
- The Print button, and PDFs of the bracket, Scores and an order of play of 559 matches.
- Running, pausing and rewinding the clock while scoring, swiping the bracket, turning the phone, and scrolling through 205 matches at three widths.
- Double clicks on Add and on the question about clearing, a held Enter key, and links to a page in a subfolder or with a query.

I didn't try another browser, a real phone or a screen reader.
