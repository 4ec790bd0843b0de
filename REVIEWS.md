# Reviews

## 2027-01-08, at 2dd0d60

### What was tried

- **In Chromium, on the built page:** the ticket's cases, apart from 5; a double click, keys during a
  press, and a stroke that leaves the picture; widths from 320 to 1,500 pixels; odd, damaged and
  cut-short links; two tabs; full storage; drawings of 100 and 150 poles; and serving it in a folder.
- **About 320 random moves there,** with Undo, Redo, links and new tabs compared with what had been
  shown. They all matched, the poles kept their length, and the cords added up to 24.
- **200 generated doodles, outside the browser,** each rubbed out pole by pole among snips, tugs and
  gusts. All came to rest and read back the same, and each new cord went to the farthest point.

The sound and other browsers weren't tried.

### Bugs

**1. Served in a folder, the page leaves its own address, so Copy link gives a dead link.**
- Input: serve `stet release`'s site/dist at `/tent/`. Borrow Heart, press C, and open that link,
  `/tent/#rose.…`, in a new tab. Rub out the arrow at (400,325). Press C, and then reload.
- Right answer: the address is `/tent/`, the link begins `/tent/#`, and both the link and the reload
  give the Heart with no arrow, as README.md's "Reloads and links" says. The page is set up to work
  in any folder (`base: "./"`), and does until then.
- What it did: the address became `/`. It said "A link to this tent is ready to paste", but copied
  `/#rose.…`, which isn't the page. The reload showed the host's home page.
- A color, Undo, New tent or borrowing, on a tent from a link, also moves the address to `/`. Where
  the browser won't copy, the link that's put in the address bar is `/#…` too. At the top of a site
  all is well.

**2. A loose pole stays standing on its tip, so the ticket's case 4 fails.**
- Input: in an empty picture, draw (200,520) (200,300), and then (500,200) (700,200). Snip cord 1,
  let the tent rest, snip cord 2, and let it rest. With Rub out, click at (600,518).
- Right answer: the second pole falls over, and the click leaves 2.2 m of pole. That's case 4, with
  the ticket's "come to rest after each action". No peg, clip or cord holds that pole up.
- What it did: the 2 m pole landed on its end and froze upright, from (707.7,520) to (708.5,320).
  The page said that the poles had agreed on a shape. The click did nothing, and left 4.2 m. In the
  other order, it froze from (506.8,520) to (505.9,320).
- The case's test passes because it snips both cords at once.

### For the owner to decide

Each of these was seen. They may be deliberate, but could hurt a user.

1. **Should a link that's cut short always say so?** About one cut in four within the drawing passes
   for a smaller drawing. The first 300 characters after the `#` of a snipped Cat's link open a Cat
   with 4 of its 6 poles, and no warning.
2. **Should a saved drawing be replaced when there's no room to keep it?** Draw a tent, fill the
   site's storage, press N, and reload. The page says that your changes couldn't be saved, but the
   empty picture was. The tent is gone, and Undo can't find it.
3. **Should work on one tent push out the others?** Each stroke, color or rubbing out takes one of
   the 100 places for earlier drawings. After 101 rubbings out on a friend's tent, my own was no
   longer kept, so a reload would lose it without warning.
4. **Should borrowing a tent again forget how you'd rigged it?** Borrow Cat, snip a cord, rub out its
   tail, borrow Cat, and reload. Undo finds the Cat with no tail, but the snipped Cat is gone.
5. **Should a tab say when its play isn't being saved?** Borrow Cat in one tab and Heart in another.
   Snip the Cat, and reload its tab. It shows the Heart, and Undo gives the Cat without the snip.

## 2027-01-08, a second look, at dbc0fae

The code is the same as above, so those two bugs and five questions still stand.

### What was tried

- **In Chromium, on the release build:** the ticket's case 5; the sound's signal, and muting it; keys
  after a button loses the focus, with Caps Lock, and held down; fingers, a pen and two mouse
  buttons; blocked storage; Back from another site to a sleeping page, after another tab had saved;
  and dark mode, reduced motion and high contrast. Touch and the pen were emulated.
- **16 everyday drawings there,** such as a house, an igloo and a spiral, and strokes along each edge.
- **1,500 generated drawings there,** full of overlaps and shared corners, compared with a flood
  fill. Each enclosed space had its fabric, none lay outside, and each crossing had a clip.
- **The six ready-made tents, a tick at a time,** pitched, rigged again and rigged in a gust. All 158
  new cords went to the farthest point that was shown.
- **768 generated tents, outside the browser,** 219 of them with all 80 clips. Each had seven turns of
  stripping, hard tugs, gusts, rubbing out or rigging, chosen at random. All came to rest after each
  turn, and no link of theirs was taken for impossible.

Other browsers weren't tried, and nobody has listened to the sound.

### Bugs

**3. After a reload, Redo of a color takes off cords and forgets play.** It's a small one.
- Input: borrow Cat, choose Lime, and reload. Press Ctrl+Z before the first cord goes on, which makes
  it Marigold. Let it finish going up, and press Ctrl+Shift+Z.
- Right answer: the Cat turns Lime, and keeps its 10 cords and its fabric. README.md says "Undoing or
  redoing a color leaves the poles, cords and snips as they are", and without the reload it does.
- What it did: the Cat turned Lime, lost all 10 cords and its fabric, and began to go up again.
- Likewise, a gust between that Undo and the Redo is forgotten. The tent no longer counts as played
  with, so its link holds only the drawing.

### For the owner to decide

Each of these was seen.

6. **Should a pen draw while a palm is resting on the picture?** Touch the soil at (860,570) and stay
   there. With a pen, draw (120,520) (120,300). Nothing is drawn, and nothing says why. The same
   stroke works once the palm has gone.
7. **Should a pinch draw?** On a phone, borrow Heart, snip a cord, and spread two fingers on the
   picture to see it closer. It doesn't zoom. The first finger draws a pole, which pitches the tent
   afresh and is saved. Undo takes it back.
8. **Should the swatches keep their colors in high contrast?** With forced colors on, the five that
   aren't chosen are identical white circles, and the gauges in the bag don't show.
9. **Should a ridge that's drawn 5 cm over a tip be clipped?** README.md names this gap. Draw
   (360,520) (480,210) (600,520), and then (380,205) (580,205). The ridge gets no clip. That happened
   with 8 of the 20 tips that were tried, and never with a ridge that was drawn right on the tip.
