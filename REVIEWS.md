# Reviews

## 2027-01-09, of commit 12ed509

I drove the built page in Chromium with a mouse, keys and touch, at widths from 390 to 1440.

- On 150 drawn boards, with ties, zero costs and fallbacks, I pressed every cut, switch, restore,
  group, plan and way to go without, some 2,700 in all. The savings, the points, the line and the
  first plan's loss agreed with a separate model that tries every mix. No suggestion touched a must.
- Double clicks, a held Enter, a form left open while another tab changed or replaced the board,
  Undo, Back, full storage, an unreadable save, files that were cut short, doubled or edited by hand,
  and printing 150 pieces of groundwork showed no bug.

### Bug: after a budget is typed, a plan's button follows a different plan from the one shown

**Input.** On the example, in a window of 1024 by 768, open "Fit the budget". Type `15m` in Budget,
and don't press Enter. The first plan still reads "Switch Pipe organ to Digital organ. Cut Stage lift
and Extra seating. Saves £3,700,000", and loses 12 points. Click its "Follow this plan".

**Right answer.** Either that plan is followed, and the total falls from £20,400,000 to £16,700,000,
or it's refused and no card changes. SPEC.md says that a displayed saving always equals the change in
the total after that cut, and README.md that a plan which has gone out of date is refused.

**What it did.** The total fell by £5,770,000, to £14,630,000, and 22 points were lost. Choir stalls,
Roof terrace and Solar panels were cut, though the plan didn't name them, and Stage lift was switched
and not cut. Nothing said that the plan had changed. The notice was "Switched 2 features and cut 4
features, which saved £5,770,000." Undo brings the cards back, if someone notices.

    stet eval site/src/app.stet <<'END'
    tab = open_tab("/"); tab.resize(1024, 768); tab.click("Fit the budget"); tab.type("Budget", "15m"); shown = tab.texts(css(".offer .real")); tab.click("Follow this plan: Lose the least value"); (shown, tab.texts(css(".figures .total")))
    END

It also happens with a tap at 390 by 800 (`17.5m` saves £3,280,000), and at 1440 by 900 (`17.1m`
saves £3,350,000). There, with `18m`, "Cut at the line" shows £4,990,000 and saves £2,520,000. With
some other budgets the click changes no card.

### For the owner to decide

I saw each of these. Most are deliberate, or are gaps that README.md names.

1. **Groundwork that no funded feature needs is in the design total.** SPEC.md charges it "only while
   a funded feature needs it". On the example, Quiet basement and Strengthened roof are below the
   line, and their £2,350,000 is in the headline and the savings. Only the funded total leaves it out.
2. **"Lose the least value" never switches a card back, even if that's cheaper and worth more.** The
   budget is £200, Ramp costs £10 and Crane £500. Hall is a must (£100), Bar a could (£20, value 2),
   and Balcony a should (£60, value 6, Ramp) with the fallback Stand (£20, value 4, Crane). After "Go
   without Ramp", that plan cuts Balcony. Switching it back would fit, and keep every card in full.
3. **A decimal comma before three digits is read as a thousands mark,** though the page offers euros.
   `0,750m` becomes £750,000,000 and `1,250m` becomes £1,250,000,000, while `1,5m` is refused.
4. **A tab that hasn't heard of another's change doesn't refuse everything that's out of date.** I
   made the change by writing to its storage. With Stage lift cut, and Extra seating cut unheard,
   Restore showed "Adds £380,000" and added £1,780,000. With the budget raised unheard to £25,000,000,
   a plan was still followed, and cut two cards from a design that fitted.
5. **Two tabs that save at the same moment lose a change, and both announce theirs.** Cutting Foyer
   café in one and Extra seating in the other lost a cut in all ten tries, timed to the millisecond.
6. **A copy of the page from before fallbacks drops them all, with no warning,** at its first save.
   On the example with Pipe organ switched, it showed £20,400,000 for £18,700,000.
7. **One bad field refuses a whole file, and the page doesn't say which.** A value of 11, a cost of
   100.5 or a blank name gives "That file isn't a board from this page". README.md says that a file
   which breaks a rule opens mended, and its only example of one that's refused is a repeated id.
8. **Dragging a card to Cut loses its rank, and its Cut button doesn't.** Drag Pipe organ, the top
   should, to the bottom of Cut and press Restore. It comes back as the last should, below the line.
9. **100 features can be much slower than README.md's 2.1 seconds.** With "Fit the budget" open, each
   change froze the page for 4 seconds with 30 pieces of groundwork, two to a version, and fallbacks
   on half the cards. With fallbacks on all and 100 pieces, it took 11 seconds at three pieces to a
   version, and 20 at ten.
10. **What "Go without" lights up is mostly out of sight.** At 1440 by 900, with the pit's button just
    scrolled into view, only Stage lift shows. Extra seating, the bar and the drawing don't.

## 2027-01-09, a second review, of commit 7ed6c57

The code is as it was for the review above, so I looked where that didn't: the forms' fields,
dragging, and clicks on a busy page. I drove the built page in Chromium.

- On 36 drawn boards, I took some 1,000 random steps: drags, moves by keys, edits, deletions, ticks,
  sorting the table, and Undo. After each, the cards, the line, the bar's amounts, the table and the
  groups agreed with a separate model. Trying every cut found none that saves far more without
  containing a listed group. Another 60 drags, by mouse and by touch, landed in the gap shown.
- Blocked storage, control characters in names, odd ids, repeated JSON keys, other encodings, 100
  cards at the largest cost, and Escape and Ctrl+Z in nested dialogs showed no bug. With "Cut
  together" open, a cut on 500 features took 2 seconds.

### Bug 1: groundwork that's typed into a feature's form is dropped, with no warning

**Input.** On the example, press Add feature. Give it the name `Orchestra lift` and the cost `100k`.
Type `Understage pit` in "Groundwork that it needs", and leave that field by Tab. It still reads
"Understage pit", and looks just like the two filled fields above it. Press Save feature.

**Right answer.** Either the feature needs the pit, or the form stays open and says that no groundwork
has been picked. README.md says that the forms hand on what was typed. With the pit needed, cutting
Stage lift and Extra seating saves £600,000.

**What it did.** The form closed with no message, and the feature was saved needing nothing. The page
then says that cutting Stage lift and Extra seating frees the pit and saves £2,000,000, which is
£1,400,000 too much. The only sign is a missing line on the new card.

    stet eval site/src/app.stet <<'END'
    tab = open_tab("/"); tab.click("Add feature"); tab.type("Name", "Orchestra lift"); tab.type("Own cost, without groundwork", "100k"); tab.type("Groundwork that it needs", "Understage pit"); tab.press("tab"); tab.click("Save feature"); (tab.texts(css("[aria-label='Orchestra lift'] .need")), tab.texts(css(".offer .real")))
    END

It also happens without the Tab, when editing a card, and in the fallback's field. Typing a name that
isn't on the board, such as `Crane`, and pressing Enter saves the feature at once, without it. Enter
on a name that matches does pick it.

### Bug 2: while a large board is busy, a click on one card's Cut button cuts another card

**Input.** Open the file that this Python prints, in a window of 1440 by 900, and open "Fit the
budget". It has 100 features, which is the size that README.md says the page is meant for. Click Cut
on Feature 4, the top could. About 0.7 seconds later, while the screen is still unchanged, click Cut
on Feature 6, which reads "Cut saves £550,000".

    import json
    def card(i):
        c = dict(id=f"f{i}", name=f"Feature {i}", cost=(5 + i*37 % 86) * 10000, value=2 + i*5 % 9,
                 priority="must" if i < 4 else "should" if i % 2 else "could",
                 needs=[f"g{i % 30}", f"g{(i*7 + i//30 + 1) % 30}"])
        if i % 2:
            c["fallback"] = dict(name=f"Lesser {i}", cost=c["cost"]//2, value=2, needs=[f"g{i*11 % 30}"])
        return c
    work = [dict(id=f"g{i}", name=f"Work {i}", cost=(5 + i*53 % 146) * 10000) for i in range(30)]
    print(json.dumps(dict(budget=40000000, features=[card(i) for i in range(100)], groundwork=work)))

**Right answer.** Either Feature 6 is cut, and the total falls by a further £550,000, or the second
click does nothing. SPEC.md says that a displayed saving always equals the change in the total.

**What it did.** Feature 6 stayed, and Feature 8 was cut, which saved £430,000. That happened in all
five tries, and no frame was drawn between the clicks. A notice does name Feature 8, and Undo brings
it back. Clicking Feature 4's button again after the same wait, as if the first click had been
missed, cuts Feature 6 too. A true double click cuts only one card. The page was busy for over a
second after a cut, so a faster machine needs a quicker second click. I used real mouse events,
aimed at where the buttons were on the screen.

### For the owner to decide

1. **A double click or a double tap on Switch switches the card and then switches it back,** with no
   notice, so the button seems to do nothing. Cut ignores the second click.
2. **A card loses its rank in two more ways** than the review above lists. Cut Pipe organ, the top
   should, by its form and restore it, and it's the last should. The same happens if it's cut by its
   button and then moved below Choir stalls within Cut, where order seems to mean nothing.
3. **A budget that's typed but not entered is lost on a reload,** and the browser doesn't ask, as it
   does for a form.
4. **A killed browser loses recent changes, and the page doesn't say so,** as README.md warns. A cut
   made 1 or 10 seconds before the kill was gone, and one made 70 seconds before was kept.
