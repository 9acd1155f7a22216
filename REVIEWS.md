# Reviews

## 2027-01-09, after "Leave the wire down after a clean pass"

**No bug was found.** Places count squares east and south from the chart's northwest corner, and a
tow is for both launches, with a spread of 4. "5.5 to 16.5" runs along y = 14.5.

### What was tried

The built page was played in Chromium, at desktop and phone sizes.

- 855 random tows in 35 games, of which 378 carried on, with one course or two, reloads and two
  tabs. The button's price, the fuel, the log, the count of squares promised and the out-of-fuel
  advice all agreed with a separate model in Python.
- 63 routes through the charters' gaps. The count of red squares fitted that model, and so did the
  stars and the limit of the 27 that came in.
- All 400 seabeds: no square starts out proved too deep, every berth starts out swept, and each
  limit from 8 to 12 m is that of 15 charters or more.
- Some 5,000 random presses, drags, keys, resizes and reloads in two tabs, with no panic or lost
  order.
- Double clicks and taps, keys behind a dialog, full storage (the page warns), damaged lines,
  unreadable orders, a tab of the last version beside this one, and the longest scribbles.

### For the owner to decide

Each of these follows README.md, or is a case that it leaves open.

1. **A win in a tab of the last version can vanish.** Open Coal for Aberlady in the last version and
   in this one. In the new tab, tow 5.5 to 16.5, 15.5 to 29.5 and 28.5 to 31.5 at 6 m. The old tab
   says that it left two orders out, and has 208 L for the new one's 174. There, tow 5.5 to 29.5
   twice at 5 m, tow (3.5, 14.5), (14, 6), (21, 6), (30.5, 14.5) at 10 m, and bring her in at 10 m
   with 15 L left. After a reload she's at anchor with 0 L, and the last tow is cut short, with no
   notice. The three stars stay. Should a game with unreadable orders take new ones?
2. **Leaving an order out can prove squares that were never swept.** In the same charter, a save has
   5.5 to 29.5 three times and 5.5 to 19.5 once at 5 m, and then 5.5 to 29.5 at 6 m. That last tow
   runs out of fuel after proving 24 squares, and the game is lost. Make the first order unreadable,
   and it proves 66 and reaches her buoy. Does that break "never proves a square"?
3. **A reload makes it easy to pay for the wire again.** In the same charter, tow (3.5, 14.5),
   (14, 6), (16, 6) at 10 m, and plot (15, 6), (21, 6), (30.5, 14.5), for 38 L. After a reload, Depth
   is back at 6 m and the same line costs 48 L. The wire is shown, but only the log gives its depth.
   Should Depth open at the depth of a wire that's down?
4. **The advice can suggest a tow that's no use, or can't be paid for.** In the same charter, tow 5.5
   to 29.5 at 6 m four times. With 8 L it says "or look for a deeper way", though no deeper wire can
   be set. Burn that too and pilot at a load of 8, and it says so with 0 L. In Pilchard Cove, tow
   (7.5, 10.5) to (27.5, 10.5) three times and then to (23.5, 10.5), all at 3 m. With 8 L and a 7 m
   ship the game can't be won, but the advice is to start the next tow.
5. **"Both" erases a lone course.** Draw only Red's course and press Both, and it's gone. Undo brings
   it back, but Undo's history isn't kept.
6. **A scribbled route can stall the page.** A route that doubles back 470 times, 0.3 squares each
   way, is within the limit on length. Once it's saved, the page takes 9 s to load, and as long to
   switch jobs, until it's cleared. With 70 turns of 2 squares, a move takes under 0.2 s.
