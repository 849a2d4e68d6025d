# Reviews

## 2027-01-09, of commit 12ed509

I drove the built page in Chromium with a mouse, keys and touch, at widths from 390 to 1440.

- On 150 drawn boards, with ties, zero costs and fallbacks, I pressed every cut, switch, restore,
  group, plan and way to go without, some 2,700 in all. The savings, the points, the line and the
  first plan's loss agreed with a separate model that tries every mix. No suggestion touched a must.
- Double clicks, a held Enter, a form left open while another tab changed or replaced the board,
  Undo, Back, full storage, an unreadable save, files that were cut short, doubled or edited by hand,
  and printing 150 pieces of groundwork showed no bug.

### Bug: after a budget is typed, a plan's button follows a different plan from the one shown

**Input.** On the example, in a window of 1024 by 768, open "Fit the budget". Type `15m` in Budget,
and don't press Enter. The first plan still reads "Switch Pipe organ to Digital organ. Cut Stage lift
and Extra seating. Saves £3,700,000", and loses 12 points. Click its "Follow this plan".

**Right answer.** Either that plan is followed, and the total falls from £20,400,000 to £16,700,000,
or it's refused and no card changes. SPEC.md says that a displayed saving always equals the change in
the total after that cut, and README.md that a plan which has gone out of date is refused.

**What it did.** The total fell by £5,770,000, to £14,630,000, and 22 points were lost. Choir stalls,
Roof terrace and Solar panels were cut, though the plan didn't name them, and Stage lift was switched
and not cut. Nothing said that the plan had changed. The notice was "Switched 2 features and cut 4
features, which saved £5,770,000." Undo brings the cards back, if someone notices.

    stet eval site/src/app.stet <<'END'
    tab = open_tab("/"); tab.resize(1024, 768); tab.click("Fit the budget"); tab.type("Budget", "15m"); shown = tab.texts(css(".offer .real")); tab.click("Follow this plan: Lose the least value"); (shown, tab.texts(css(".figures .total")))
    END

It also happens with a tap at 390 by 800 (`17.5m` saves £3,280,000), and at 1440 by 900 (`17.1m`
saves £3,350,000). There, with `18m`, "Cut at the line" shows £4,990,000 and saves £2,520,000. With
some other budgets the click changes no card.

### For the owner to decide

I saw each of these. Most are deliberate, or are gaps that README.md names.

1. **Groundwork that no funded feature needs is in the design total.** SPEC.md charges it "only while
   a funded feature needs it". On the example, Quiet basement and Strengthened roof are below the
   line, and their £2,350,000 is in the headline and the savings. Only the funded total leaves it out.
2. **"Lose the least value" never switches a card back, even if that's cheaper and worth more.** The
   budget is £200, Ramp costs £10 and Crane £500. Hall is a must (£100), Bar a could (£20, value 2),
   and Balcony a should (£60, value 6, Ramp) with the fallback Stand (£20, value 4, Crane). After "Go
   without Ramp", that plan cuts Balcony. Switching it back would fit, and keep every card in full.
3. **A decimal comma before three digits is read as a thousands mark,** though the page offers euros.
   `0,750m` becomes £750,000,000 and `1,250m` becomes £1,250,000,000, while `1,5m` is refused.
4. **A tab that hasn't heard of another's change doesn't refuse everything that's out of date.** I
   made the change by writing to its storage. With Stage lift cut, and Extra seating cut unheard,
   Restore showed "Adds £380,000" and added £1,780,000. With the budget raised unheard to £25,000,000,
   a plan was still followed, and cut two cards from a design that fitted.
5. **Two tabs that save at the same moment lose a change, and both announce theirs.** Cutting Foyer
   café in one and Extra seating in the other lost a cut in all ten tries, timed to the millisecond.
6. **A copy of the page from before fallbacks drops them all, with no warning,** at its first save.
   On the example with Pipe organ switched, it showed £20,400,000 for £18,700,000.
7. **One bad field refuses a whole file, and the page doesn't say which.** A value of 11, a cost of
   100.5 or a blank name gives "That file isn't a board from this page". README.md says that a file
   which breaks a rule opens mended, and its only example of one that's refused is a repeated id.
8. **Dragging a card to Cut loses its rank, and its Cut button doesn't.** Drag Pipe organ, the top
   should, to the bottom of Cut and press Restore. It comes back as the last should, below the line.
9. **100 features can be much slower than README.md's 2.1 seconds.** With "Fit the budget" open, each
   change froze the page for 4 seconds with 30 pieces of groundwork, two to a version, and fallbacks
   on half the cards. With fallbacks on all and 100 pieces, it took 11 seconds at three pieces to a
   version, and 20 at ten.
10. **What "Go without" lights up is mostly out of sight.** At 1440 by 900, with the pit's button just
    scrolled into view, only Stage lift shows. Extra seating, the bar and the drawing don't.
