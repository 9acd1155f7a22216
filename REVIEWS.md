# Reviews

## 2027-01-09, after "Leave the wire down after a clean pass"

**No bug was found.** Places count squares east and south from the chart's northwest corner, and a
tow is for both launches, with a spread of 4. "5.5 to 16.5" runs along y = 14.5.

### What was tried

The built page was played in Chromium, at desktop and phone sizes.

- 855 random tows in 35 games, of which 378 carried on, with one course or two, reloads and two
  tabs. The button's price, the fuel, the log, the count of squares promised and the out-of-fuel
  advice all agreed with a separate model in Python.
- 63 routes through the charters' gaps. The count of red squares fitted that model, and so did the
  stars and the limit of the 27 that came in.
- All 400 seabeds: no square starts out proved too deep, every berth starts out swept, and each
  limit from 8 to 12 m is that of 15 charters or more.
- Some 5,000 random presses, drags, keys, resizes and reloads in two tabs, with no panic or lost
  order.
- Double clicks and taps, keys behind a dialog, full storage (the page warns), damaged lines,
  unreadable orders, a tab of the last version beside this one, and the longest scribbles.

### For the owner to decide

Each of these follows README.md, or is a case that it leaves open.

1. **A win in a tab of the last version can vanish.** Open Coal for Aberlady in the last version and
   in this one. In the new tab, tow 5.5 to 16.5, 15.5 to 29.5 and 28.5 to 31.5 at 6 m. The old tab
   says that it left two orders out, and has 208 L for the new one's 174. There, tow 5.5 to 29.5
   twice at 5 m, tow (3.5, 14.5), (14, 6), (21, 6), (30.5, 14.5) at 10 m, and bring her in at 10 m
   with 15 L left. After a reload she's at anchor with 0 L, and the last tow is cut short, with no
   notice. The three stars stay. Should a game with unreadable orders take new ones?
2. **Leaving an order out can prove squares that were never swept.** In the same charter, a save has
   5.5 to 29.5 three times and 5.5 to 19.5 once at 5 m, and then 5.5 to 29.5 at 6 m. That last tow
   runs out of fuel after proving 24 squares, and the game is lost. Make the first order unreadable,
   and it proves 66 and reaches her buoy. Does that break "never proves a square"?
3. **A reload makes it easy to pay for the wire again.** In the same charter, tow (3.5, 14.5),
   (14, 6), (16, 6) at 10 m, and plot (15, 6), (21, 6), (30.5, 14.5), for 38 L. After a reload, Depth
   is back at 6 m and the same line costs 48 L. The wire is shown, but only the log gives its depth.
   Should Depth open at the depth of a wire that's down?
4. **The advice can suggest a tow that's no use, or can't be paid for.** In the same charter, tow 5.5
   to 29.5 at 6 m four times. With 8 L it says "or look for a deeper way", though no deeper wire can
   be set. Burn that too and pilot at a load of 8, and it says so with 0 L. In Pilchard Cove, tow
   (7.5, 10.5) to (27.5, 10.5) three times and then to (23.5, 10.5), all at 3 m. With 8 L and a 7 m
   ship the game can't be won, but the advice is to start the next tow.
5. **"Both" erases a lone course.** Draw only Red's course and press Both, and it's gone. Undo brings
   it back, but Undo's history isn't kept.
6. **A scribbled route can stall the page.** A route that doubles back 470 times, 0.3 squares each
   way, is within the limit on length. Once it's saved, the page takes 9 s to load, and as long to
   switch jobs, until it's cleared. With 70 turns of 2 squares, a move takes under 0.2 s.

## 2027-01-09, a second look, where the review above didn't

**No bug was found.** Places and tows are written as above.

### What was tried

The built page was played in Chromium.

- 30 games in harbors with two or three ships, brought in in random order: ten each by mouse, by
  touch on a phone and by keyboard. Some of the mouse's tows and passages were watched to the end,
  and some were skipped or cut off by a reload. Prices, fuel and stars agreed, and outlasted a
  reload.
- The drawn shore of all 400 charts, read from pixels and compared with the rules' land. No land
  looks like open water. 22 squares of water, all beside land, are mostly drawn as land.
- Six million tows round corners of the shore in 20 harbors, run natively. None snagged on the
  corner that it passed.
- A save with all 400 games and 4,800 tows, a game of 229 tows, and a route of 150 clicks. Each
  loads in about 0.2 s.
- Storage that's blocked (the page warns), cleared during play, or damaged twice (both texts are
  kept). Twelve odd orders, such as `1e999` and lists nested 2,000 deep, cost no other order.
- Going back to the page after another tab had played, turning a phone or pressing the right button
  during a stroke, holding Enter, dragging Load as she sets out, and starting over as she arrives.
- Windows from 320 by 200 up, and a crowd of charted rocks on a desktop and a phone.

### For the owner to decide

1. **The advice can say to pilot her in where she can't turn.** In Coal for Aberlady, at 10 m with a
   spread of 2, tow (3.5, 12) to (3.5, 4.5), (2.5, 5.5) to (31.5, 5.5), and (30.5, 4.5) to
   (30.5, 13). That proves a lane one square wide with two right angles, and she's 2.5 squares long.
   The advice is "Proved water reaches her buoy at 10 m. Load her and pilot her in". Make the second
   tow twice more, and then (29.5, 5.5) to (31.5, 5.5). With 0 L it still says to pilot her in, and
   never that the game is lost. README.md allows this. Should the advice say that she may not fit?
2. **Harbors share names.** The 294 later harbors have 35 names between them, and the list gives no
   numbers. Harbors 7 and 42 are both Selkie Bight. Harbors 27 and 62 are both "Foghorn Bight.
   Nobody has charted it. Drafts 9, 6, 3 m", so only their order and stars tell them apart.
3. **A click on the ship erases her route.** In Pilchard Cove, draw a certified route, and click
   Marigold without dragging. The route is gone, and neither README.md nor the help says that it
   will be. Undo brings it back, but not after a reload or a change of job.
4. **Pressing Red and then Both changes a bent tow.** In Coal for Aberlady, plot (5, 6), (14, 6),
   (14, 18), which would prove 77 squares for 53 L. After Red and Both, with nothing drawn between,
   it would prove 70 for 50 L.
5. **The chart vanishes at a high zoom.** In a window of 320 by 256, as at 400% on a screen of 1280
   by 1024, the panel takes the whole width and the chart has no size. At 427 by 240 it's 91 pixels
   wide. Should a narrow window get the phone's layout even when it's wider than it's tall?
6. **The Depth keys may not work on some keyboards.** `[` did nothing when sent with AltGr or
   Option, which is how a German keyboard types it. Those presses were simulated. The slider still
   works.
