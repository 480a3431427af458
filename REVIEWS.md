# Reviews

## January 9, 2027, at e988f74

One bug was found, and it loses a sketch. No wrong figure was found.

### What was tried

All of it was on the released page in Chromium, apart from the sweep of forecasts.

- Both triangles on every date, with the switch off and on, for 16 years of sales (none, all 5,000, and mixes of 0, 50 and 5,000), each with a bad month. On all 992 screens the cells added up to their totals, and the incomplete marks, the finished months' returns and the month explained were right.
- The sound months' forecasts on each date of the race, for seven years of sales, every bad month, both faults and three shares.
- Windows from 320 to 2,560 wide, with four-figure cells and headlines over 1,000%. Drawing by touch in nine shapes of window, and a stroke of 400 moves.
- Back, Forward and reloads after strokes, keys and shapes, leaving the page and coming back, and broken links.

### Bug: a key pressed on the sales chart loses the sketch from before it

**Input,** in a new tab, 1,280 by 800:

1. At "Draw next year's sales", drag across the chart. The sales are 1000-1300-1650-1950-2250-2600-2900-3250-3550-3850-4200-4500.
2. Without clicking, Tab through the story to "Try another year", and press Enter on "Draw new sales with the arrow keys".
3. Press Page Down once. January goes from 1,000 to 500.
4. Go Back.

**The right answer** is the sketch of step 1, with January at 1,000. README.md says that Back undoes a change to the sales, and it does when step 3 is made with the mouse.

**What the page did:** it undid the drag too, and showed the opening sales. Forward and "My sketch" both have January at 500, so the sketch of step 1 can't be got back.

It was seen in two more ways:

- With the keyboard alone. Draw at "Draw next year's sales", Tab to "Try another year", and change a month there. One Back undoes both drawings, and Forward brings only the second.
- By accident. Straight after step 1, press Page Down ten times, meaning to scroll. December goes from 4,500 to 0. Back shows the opening sales, and Forward and "My sketch" have December at 0.

### For the owner to decide

- **Keys meant for scrolling change a chart that was just drawn on with the mouse.** Drag a prediction that ends at 27% in December, and press Page Down three times, since the card says to keep scrolling. The page stays where it is, and December's prediction is saved as 0%. Should a drag give the chart the keys?
- **A prediction has no undo.** README.md says so of "It stays at 8%" and "Rub it out". After "It stays at 8%" replaced a drawn prediction, Back undid the reader's sales instead, and the drawing stayed lost.
- **A prediction can't go over 30%, but is scored against headlines that do.** With sales of 50-0-0-0-0-0-2000-3000-4000-3000-2000-2000, a reader who sees the jump coming and draws as high as she can is told "you said 30% and it was 272.0%".
- **After weak springs, sound months are forecast well over the alarm.** With "Holiday rushes", spoil February with weak springs at 35%. On June 30, 2027, June is forecast at 22.3%, and ends at 14%. The race's result warns of this, but its books don't. The "Still to come" there is 448, where 265 will come.
- **"Last six months" can hide the bad month.** On the opening sales, spoil May, and turn the race's switch on at December 31, 2027. Nothing in the triangle is marked as bad, though the reading says that 555 of August's returns "were bought in the bad month". They're in the "Earlier" row, which is itself README.md's open question.
