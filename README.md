# Returns Still to Come

A web page about why a hundred-night trial makes a mattress company's return rate look low while it grows, and alarming when it stops.

Scroll down. You draw next year's sales and predict the rate, by dragging or with the arrow keys. Then each month's buyers send their mattresses back as you scroll. A triangle of purchase month against return month shows why the headline moved, a slider opens the books on any month's end, and a switch shows just the last six months. Forecasts fill in the rest of the triangle, and are checked a month later. Last, you spoil one month's mattresses, see which of three measures notices first, and can open that company's books to see why. Your sales are kept in the page's address, so you can share them, and Back undoes your latest drawing of them.

    stet run --watch                    # serves it at http://127.0.0.1:8080
    stet prove --thorough               # proves the claims
    stet test --thorough --scripts      # needs Chromium and node
    stet release                        # writes the site to site/dist

It's written in Stet, and has no server. Stet's pages are experimental, and this one has only been tried in Chromium.

## The rules that it keeps

These are proved for every sketch, bad month and date, except where they say "only tested". A month's *headline* is the returns that came in that month, divided by that month's sales. The *books* are what the company knows on the date being viewed.

### Returns and the triangle

- **Every return belongs to one sale,** made in the same month or an earlier one. It comes within that sale's hundred nights, and no mattress comes back twice.
- **Every sound month's true rate is 14%,** to the nearest mattress, however sales go.
- **Totals by purchase month and by return month agree exactly.** Each return in the books is counted once, in the cell for its own two months. A month's headline uses its column's total, which no later date changes.
- **A month is incomplete exactly when one of its trials is still running.** Every other month with sales is finished: it has every return that it will ever get, and it stays finished.
- **The totals still agree under "Last six months".** The rows shown, with "Earlier", total the same as the columns shown, and each column keeps the total that it has in the whole triangle. The switch never hides a forecast or the month being viewed, and hides nothing while it's off.
- **The month explained beside the triangle is one that's shown.** It's the reader's choice, if that's shown and has real or forecast figures. Otherwise it's the month shown with the worst headline, or the month being viewed if none has a headline.

### Forecasts

- **Forecasts use only what had happened by the date being viewed.** The books hold every return up to that date and none after, so redrawing or spoiling a later month changes no forecast.
- **Each incomplete month has a forecast,** as soon as any month has finished. It's never less than the returns so far, or more than the month's sales. Where it falls between those two is only tested.
- **The usual timing of returns is counted from all the finished months, and no others.** That a forecast follows this timing is only tested.
- **A row's forecast cells add up exactly to its "Still to come",** and their totals by row and by column agree. They're whole and never negative, and run from the month after the date being viewed to the one in which the row's last trial ends. How much falls in each is only tested.
- **"How last month's forecast did" quotes exactly what the triangle had a month earlier,** for each row that had a forecast then. What came, and what's left out, are taken from this month's column.

### The race to notice a bad month

A measure *notices* when it goes over the alarm at 18%, and wouldn't have without the bad month.

- **A bad month only adds returns,** up to the share that the reader chose. Whoever would have sent a sound mattress back still does, on the same day, and no other month's buyers change.
- **A measure's reading for a month comes from that month's books,** so nothing that happens later can change it. The forecast's reading is that of the worst incomplete month.
- **A measure wins when it has noticed by the date being viewed, and no other noticed earlier.** None notices a bad month before it's sold, or weak springs until some have been slept on for over sixty nights.
- **A reading that sets off the alarm is never written as "18.0%".** One that would round to that is written as "just over 18%".

### The story

- **A prediction is scored only against the sales that are saved with it,** and has no score while any others show. The miss that's quoted is a month that the reader predicted, with its headline on those sales. That it's her biggest miss, and her average, are only tested.
- **The headline chart's top is the smallest multiple of 10, from 30% to 100%, that holds its headlines,** or 100% if none does.

Working out the books, the whole triangle, the forecasts, last month's check, and the race's readings and winners always finishes, without a panic.

### Where the proofs stop

The proofs are about the figures that site/src/rules/ works out. They say nothing of what's drawn on the screen, or of which date and sales the page asks about. These are only tested, many of them against a second, plainer working of the same figures in rules/model.tests:

- that the page shows those figures and words, writes rates as the right percentages, marks the incomplete months and the winners, and keeps to the date being viewed. Each chapter is checked on every date, for one awkward year of sales.
- that the page's table of months, by which the proofs count days, matches the real calendar
- the nights on which mattresses come back, and how near the forecasts come
- that each of the race's three measures is given its own formula
- that the race's books follow its date and its bad month, while the chapters above don't
- that "Last six months" changes no rate, headline or forecast, that the two switches are separate, and that neither a link nor a reload keeps them
- that the headline chart's top goes by just the headlines revealed so far
- that a prediction is saved with the sales that were showing when it was drawn
- that Tab and Enter reach each chart that you draw on, that every stop of Tab and Shift+Tab is in view in windows of five shapes, and that Enter on any other button or a switch keeps the reader's place
- that trying to scroll, by key or by finger, changes neither the sales nor the prediction, and that one Back undoes just the latest drawing of the sales
- that each kind of mark shows in a light and a dark contrast theme, and that in windows from 320 by 210 up each card can be read, its chart is 50 pixels high, and no labels on the story's charts overlap. Themes and touch screens are emulated, zoom is tried as a small window, and no stylus has been tried.
- drawing, scrolling, choosing a month, the page's sentences, links, Back and reloading, and fitting a phone either way up

The views' indexes and ranges are checked as the page runs.

## Limits

- A prediction stops at 30%, though headlines can go higher.
- After weak springs, sound months can be forecast over the alarm.
- "Earlier" can hold the bad month, unmarked.
- With small sales, a measure can miss a fault though it notices a milder one.

## What was decided

The brief leaves these open, and the owner has settled some of them.

- Sales and the books cover July 2026 to December 2027, and the triangle's columns run on to April 2028, when the last trial ends. The books are viewed at a month's end. Sales go from 0 to 5,000 a month, in steps of 50.
- Nothing is random. Sales are spread evenly over a month, and returns follow one invented pattern, with a rush as the trial ends. Real figures would be noisier, and the page says so.
- A month with no sales has no rate, and isn't marked incomplete, since it has no trials.
- A forecast compares an incomplete month's returns with what the finished months had after as many nights, and supposes that it keeps that pace. The pace is judged as if five more returns had come right on time, so that a handful counts for less. There's no forecast until some month has finished.
- "Still to come" is split among the months after the books' date, up to the one in which the row's last trial ends. Its running total is the exact share of the usual remaining returns that are due by each month's end, rounded with halves up, and a cell is that total's rise. So a row's forecast cells are whole, never negative, and add up to its "Still to come", and their totals by row and by column agree.
- A forecast of 0 is still a forecast: it's listed in the readings, and its month can be chosen. A row or a column without forecast cells has no total to come. The other totals, the rates and the headlines count only real returns.
- A cell is blank once its row's trials ended in an earlier month. A month with no sales keeps its zeros for as long as a trial could have run, so the band has no gap.
- A coming month is chosen by its column's head, which is a stop for Tab, or by one of its cells. A chosen month with neither books nor forecast cells gives way to the worst headline, until it has either again.
- "Last six months" shows the rows and columns of the six months that end on the books' date, or on December 31, 2026 if that's later, and the four columns after those. It changes no figure or mark of a month that's shown, and the lines beneath add up the totals on screen. Each triangle has its own switch, which Space or Enter flips. It starts off, and isn't kept by a link or a reload.
- Whenever older months have returns in the columns shown, one more row, "Earlier", gathers them and is counted with the rows. It has just those returns, and their total. It isn't a month, so it has no sales, rate or marks, and can't be chosen, though its cells choose their columns.
- A chosen month that the switch hides gives way to the worst headline among those shown, or to the month being viewed if none has a headline. It's chosen again once it's shown, unless another has been chosen since.
- In a window 390 wide, the switch makes each month's column at least 20 pixels wide, with its figures showing. Sales and headlines stay on their sides there, since a headline can be over 1,000%.
- "How last month's forecast did" expects exactly what the triangle showed a month earlier. It leaves out the month's own buyers, and says so whenever it has any lines.
- The race's books start hidden, and have their own chosen month and switch, which they keep while they're hidden. Their button always reads "Open the books", and on a narrow screen it comes after the race's settings. They mark the bad month once some of it has been sold. If a column has any of its returns, the reading says how many "were bought in the bad month", since some would have come back anyway. It doesn't call the headline too high, too low or about right, since that verdict supposes a true rate of 14%.
- The top of the story's headline chart is the smallest multiple of 10 that holds the exact headlines so far, from 30% to 100%. A prediction is always made on a scale of 30%, and is then shown on the chart's.
- In any window at least 320 wide and 210 high, the chart that a card is about is at least 50 pixels high. That's the sales chart if the card offers it to draw on, and otherwise the headline's. With under 296 pixels of height for the charts, the piles of returns are left out, and with under 240, all but the card's own chart.
- In a contrast theme, the charts and triangles are drawn in the theme's own colors. As in any theme, a finished month's bar is solid, an incomplete one's is striped, and a planned one's is an outline. The prediction's dots become rings, and the bad month's band gets dashed edges.
- The forecast table has a warning under it while it lists a month with fewer than 500 sales, since a month of 50 can be forecast at 10% and end at 14%. August 2026 is such a month.
- The alarm goes by the exact rate, so 18.02% rings and exactly 18% doesn't. Only the race says "just over 18%". The other chapters round it to 18.0%.
- A measure *notices* the bad month when it goes over 18% and wouldn't have without it. The bad month is only in the last chapter, so the story above it stays true. Neither a reload nor a link keeps it.
- Each card that asks for a drawing ends with a button that hands its chart the arrow keys. Tab goes on from that button, and Shift+Tab returns to it. The months' cards have nothing to press, so they're read by scrolling, as with Space, and Tab passes over them. If a chart is scrolled away while it has the keys, Tab goes on from the card being read, starting with that card's own buttons.
- A mouse or a finger never gives a chart the keys, and takes them away if it had them. Keys then scroll the page, and Tab goes on from the card being read, in the same way.
- On both charts, a finger that starts by moving up or down scrolls the page, and draws nothing. A tap draws, and so does a finger that starts sideways, wherever it goes next. A diagonal start may do either. The start is the first 10 pixels, and a finger that stays within them is tapping. One that lands while the page is still coasting only stops it. A stylus can scroll too, so it counts as a finger. The mouse draws in any direction.
- Back undoes one drawing of the sales. That's one stroke, one shape, or the keys pressed from when the chart is given them until it loses them, as it also does to another window. Keys pressed after Back or Forward are a new drawing.
- A prediction belongs to the twelve sales that were showing when it was last drawn on, and drawing on any month moves all of it. While other sales show, it has no score, and its line is drawn only beside its own card. That card and the verdict offer to bring its sales back, which Back undoes.
- A prediction has no undo, whether it's changed by drawing, "It stays at 8%" or "Rub it out".
- A prediction that an earlier version of the page saved has no sales. It's treated in the same way until it's drawn on, but has none to bring back.
- The prediction, its sales and "My sketch" last as long as the tab does, even through a reload, and aren't part of a link. "My sketch" is the latest sales that weren't one of the shapes.

## The code

In site/src/, rules/ has the model and its claims, with no vars or views. Read cohort.stet, books.stet, triangle.stet, forecast.stet, arrivals.stet, check.stet, excerpt.stet and measures.stet in that order. story/, ledger/ and race/ are the three chapters, and the race borrows the ledger's spread.stet and hindsight.stet. charts/ has what they draw with, sketch.stet holds what the reader has drawn, and story/focus.stet keeps the keyboard's place. The scripts in test/ drive Chromium themselves, for what a test in Stet can't try: contrast themes, a coasting page and the middle button.

The page uses Stet's look, tooltips and toasts, and extra/data_table for the forecasts and their check. The triangle is a plain `<table>`, since it's a heat map with totals along two edges and an outlined column, and must not be sorted or turned into cards. The tabs widget wasn't used for the shapes of sales, because they set a value and have no panels.
