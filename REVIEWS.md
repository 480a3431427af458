# Reviews

## January 9, 2027, at e988f74

One bug was found, and it loses a sketch. No wrong figure was found.

### What was tried

All of it was on the released page in Chromium, apart from the sweep of forecasts.

- Both triangles on every date, with the switch off and on, for 16 years of sales (none, all 5,000, and mixes of 0, 50 and 5,000), each with a bad month. On all 992 screens the cells added up to their totals, and the incomplete marks, the finished months' returns and the month explained were right.
- The sound months' forecasts on each date of the race, for seven years of sales, every bad month, both faults and three shares.
- Windows from 320 to 2,560 wide, with four-figure cells and headlines over 1,000%. Drawing by touch in nine shapes of window, and a stroke of 400 moves.
- Back, Forward and reloads after strokes, keys and shapes, leaving the page and coming back, and broken links.

### Bug: a key pressed on the sales chart loses the sketch from before it

**Input,** in a new tab, 1,280 by 800:

1. At "Draw next year's sales", drag across the chart. The sales are 1000-1300-1650-1950-2250-2600-2900-3250-3550-3850-4200-4500.
2. Without clicking, Tab through the story to "Try another year", and press Enter on "Draw new sales with the arrow keys".
3. Press Page Down once. January goes from 1,000 to 500.
4. Go Back.

**The right answer** is the sketch of step 1, with January at 1,000. README.md says that Back undoes a change to the sales, and it does when step 3 is made with the mouse.

**What the page did:** it undid the drag too, and showed the opening sales. Forward and "My sketch" both have January at 500, so the sketch of step 1 can't be got back.

It was seen in two more ways:

- With the keyboard alone. Draw at "Draw next year's sales", Tab to "Try another year", and change a month there. One Back undoes both drawings, and Forward brings only the second.
- By accident. Straight after step 1, press Page Down ten times, meaning to scroll. December goes from 4,500 to 0. Back shows the opening sales, and Forward and "My sketch" have December at 0.

### For the owner to decide

- **Keys meant for scrolling change a chart that was just drawn on with the mouse.** Drag a prediction that ends at 27% in December, and press Page Down three times, since the card says to keep scrolling. The page stays where it is, and December's prediction is saved as 0%. Should a drag give the chart the keys?
- **A prediction has no undo.** README.md says so of "It stays at 8%" and "Rub it out". After "It stays at 8%" replaced a drawn prediction, Back undid the reader's sales instead, and the drawing stayed lost.
- **A prediction can't go over 30%, but is scored against headlines that do.** With sales of 50-0-0-0-0-0-2000-3000-4000-3000-2000-2000, a reader who sees the jump coming and draws as high as she can is told "you said 30% and it was 272.0%".
- **After weak springs, sound months are forecast well over the alarm.** With "Holiday rushes", spoil February with weak springs at 35%. On June 30, 2027, June is forecast at 22.3%, and ends at 14%. The race's result warns of this, but its books don't. The "Still to come" there is 448, where 265 will come.
- **"Last six months" can hide the bad month.** On the opening sales, spoil May, and turn the race's switch on at December 31, 2027. Nothing in the triangle is marked as bad, though the reading says that 555 of August's returns "were bought in the bad month". They're in the "Earlier" row, which is itself README.md's open question.

## January 9, 2027, a second look, at d6a8314

Two bugs were found, and both hide the charts from a reader with poor sight. No wrong figure was found. The code hasn't changed since the review above, so its bug is still open.

### What was tried

All of it was on the released page in Chromium. Contrast themes and phones were emulated, and zoom was tried as a window of the size that it leaves.

- The figures outside the triangle, against a second working in Python, for 20 years of sales: 240 months' cards, 20 predictions' scores, the forecast table and the check's "Came" on 360 dates, and the lanes' readings, who noticed and who won on 1,040 screens of the race. All agreed.
- In that working, the race for seven years of sales, with every bad month, both faults and every share.
- Dark mode, contrast themes, large type, zoom, turning a phone mid-story, and a processor six times slower.
- Strokes that are scrolled away, let go outside the chart, or joined by a second button or finger. Redrawing at "Try another year" in twelve windows, where the cards above change height.
- Reloading in each part of the story, blocked storage, damaged saves, a friend's link in the same tab, the copied link, bringing a prediction's sales back, tooltips during Replay, and dragging the books' date from far down the chapter.

### Bug 1: in a contrast theme, the sales chart is empty

**Input,** at 1,280 by 800, with `forced-colors: active`, as Windows' contrast themes set it, light or dark:

1. At "Draw next year's sales", drag across the chart.
2. Scroll to August 2027's card, and then to the race, and spoil May.

**The right answer** is a chart of the sales that she drew, with May to August marked incomplete on August 31. SPEC.md has her draw the sales, watch the mattresses come back, and see which months are incomplete.

**What the page did:** the drag changed the sales, but no bar showed, before it or after. "Mattresses sold" is only gridlines, in the story and in the race, so no month is marked incomplete there, and the key "Incomplete: trials still running" has no swatch. The piles of "Mattresses sent back", the dots on the lines, the bad month's band and the bars of "When mattresses come back" are missing too. The lines and the triangle's figures can still be read.

### Bug 2: zoomed far in, the sales chart has no height, and can't be drawn on

**Input:** a window 480 by 235, which is about what 400% zoom leaves of a screen 1,920 by 1,080. Scroll to "Draw next year's sales", and drag where it says "Draw here". Then scroll to August 2027's card.

**The right answer** is a chart that can be seen and dragged across, as the card asks, and as there is at 640 by 310.

**What the page did:** the chart was 0 pixels high, with its three labels printed on top of each other, and 13 drags across that part of the stage changed nothing. At August's card, the sales chart is 1 pixel high and the headline's is 13, so 8% and 20% look almost level. The sales chart is also 0 high at 455 by 210, which is about 300% on a laptop 1,366 by 768, and at 512 by 240. It's 11 high at 533 by 290.

### For the owner to decide

- **On a phone, a swipe that's meant to scroll redraws the prediction.** At 390 by 664, its chart is in the middle of the screen, and the card says to keep scrolling. After a line from 9% to 27% was drawn, one swipe up from the chart left the page where it was, and saved September and October as 30%, in place of 22% and 24%. A prediction has no undo.
- **With small sales, a worse fault can go unnoticed where a milder one wasn't.** With 200 sold in every month, spoil April with weak springs. The headline notices in July at 20% and at 22%, but at 21% it "Hadn't noticed by the year's end". July's headline is 18.5%, 17.5% and 18.5%, so raising the share took returns out of July. The race has no warning about small months, as the forecast table has. In the Python working, no measure noticed later for a higher share on any of the four shapes.
