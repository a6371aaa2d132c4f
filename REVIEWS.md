# Reviews

## 2027-01-08, at 86d00ab

I found two bugs, and neither is in the scheduling, the scores or the cuts. All was tried on the built page, in Chromium.

### Bugs

**1. With the browser's storage full, opening a code destroys the evening that it replaces.** That's rare, but other pages of the same site share the storage.

- **Input:** open the finished sample, `AwICAAEAAQICEwAMCgUADREIARgBICEYCSgpEDEAGTAxIDIQAggKEQMxQW5hCkJlbgpDbGVvCkRldgpFbWkKRmlubgpHdXP6KE3J`. Fill localStorage with other keys until it takes no more. Open `AgICAAEAAQICEwAMCgVBbmEKQmVuCkNsZW8KRGV2CkVtaQpGaW5uCkd1c7sBUFk` by Open a code, and reload. A link does the same.
- **Right:** the evening with 13 scores can still be had, since README.md says that it "is kept in your browser with its scores". If it can't be kept, the host is told so before it's lost.
- **Seen:** the page says "Your last one is under “Open a code”", and also "Your changes couldn't be saved on this device", which suggests that a reload goes back to the old evening. After the reload the new evening shows, Open a code lists nothing, and the 13 scores are gone.

**2. A double click on a player's Remove button removes the next player too.**

- **Input:** in the sample with no scores, at 1280 × 800, scroll until Cleo's row is about 600 pixels down, and double-click Remove Cleo. A double tap at 390 × 800 does the same.
- **Right:** only Cleo goes. Nobody chose Dev, and the page ignores the second click wherever I saw another score button move under it.
- **Seen:** Cleo and Dev both go, with no notice, and the evening is planned for five. It takes two Undos to get both back. With scores, the page asks first, and the double click removes nobody.

### For the owner to decide

These are as README.md or the ticket says, but could hurt a host.

- **A cut can say that it worked when no match changes.** In the finished sample, cutting Final to 3 says "Final is cut to best of 3", while #13 stays a best of 5 and offers only 3–0, 3–1 and 3–2. A made-up score has to be cleared first. This is README.md's open question.
- **The evening's first score can't be for a cut series.** With 4 players and no groups, score #1, cut both stages, and clear #1 to enter it as 1–0. Both cuts go, and the notice only says "#1 has no score now". So an evening of one match can never be cut.
- **The host's own older link replaces the live evening in every tab.** Share after one score, enter eight more, and open that link in a new tab. The first tab drops to one score with no notice. Only the new tab says that the other evening is under Open a code.
- **Two earlier evenings that differ only by a cut look the same** under "Evenings that you had before".
- **Scores that the host agreed to clear are gone after a reload,** since Undo doesn't outlast one, and that evening isn't listed to bring back.
- **Above 12 players, a format that could fit may be said to run over.** Take the sample with 15 players, 4 screens, 3 h 15 min, 3 groups and group winners through. It "Runs 10 min over", ending at 22:25. The search that smaller parties get finds an order that ends at 22:05.
- **Formats that fit took 23 s** for 32 players, 8 screens, 12 hours, 5-minute games and 1 minute to swap.

### What else I tried

- About 4,500 random scores, corrections, cuts, Undos and reloads, in 117 evenings of 2 to 13 players. After each, the copied order of play matched a model written from the tickets, in its names, tie-breaks, lengths, times and top three. Nobody was on two screens, nothing started later than planned, and each link showed the same in another browser.
- Double clicks and taps on scores, and canceling changes to the players, the evening and the format.
- Scoring in two tabs, with one frozen or brought back by Back, and Back after following a link.
- Names with emoji, markup, commas, control characters and right-to-left letters, through a reload.
- 32 players with 559 matches, and an evening that lasts 338 days.

I didn't try printing, dragging a player, or another browser.
