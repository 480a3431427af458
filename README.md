# Returns Still to Come

This web page shows why a hundred-night trial makes a mattress company's return rate look low while it grows, and alarming when it stops. It has three chapters. In the *story*, the reader draws next year's sales, predicts the rate, and scrolls as the mattresses come back. In the *ledger*, a triangle of purchase month against return month explains the rate, and forecasts the rest. In the *race*, she spoils one month's mattresses, and sees which of three measures notices first.

It's written in Stet, and has no server. Stet's pages are experimental, and this one has only been tried in Chromium.

## Try it

    stet run --watch

Open http://127.0.0.1:8080, leave the sales as they are, and scroll to September 2027's card. It says that 2,100 were sold and 459 came back, so the *headline*, which divides a month's returns by that month's sales, is 21.9%. But 422 of those were bought in earlier months, when sales were higher.

Scroll on to the triangle, and choose the row "Feb ’27". One panel beside it gives February's headline as 222 ÷ 2,900 = 7.7%. The other follows February's own buyers, and finds the true rate, 406 ÷ 2,900 = 14.0%.

These commands check the page and release it:

    stet prove --thorough               # proves the claims
    stet test --thorough --scripts      # needs Chromium and node
    stet release                        # writes the site to site/dist

## Proofs and tests

The rules below that are marked **Proved** hold for every sketch, bad month and date. It's also proved that working out the books, the whole triangle, the forecasts, last month's check, and the race's readings and winners always finishes, without a panic.

**Everything else is only tested.** The proofs are about the figures that site/src/rules/ works out. They don't cover what the page draws or says, which date and sales it asks about, or whether its table of months matches the real calendar. The views' indexes and ranges are checked as the page runs.

Many tests compare the figures with a second, plainer working in rules/model.tests, and each chapter is checked on every date for one awkward year of sales. Contrast themes and touch screens are emulated, zoom is tried as a small window, and no stylus has been tried.

## Rules and limits

### Sales and returns

The *books* are what the company knows on the date being viewed, which is a month's end from July 2026 to December 2027. The reader draws from 0 to 5,000 sales a month, in steps of 50. Nothing is random. Sales are spread evenly over a month, and returns follow one invented pattern, with a rush as the trial ends. Real figures would be noisier, and the page says so. A month with no sales has no rate, and no trials.

- **Proved:** Every return belongs to one sale, made in the same month or an earlier one. It comes within that sale's hundred nights, and no mattress comes back twice.
- **Proved:** Every sound month's true rate is 14%, to the nearest mattress.
- **Proved:** A month is *incomplete* exactly when one of its trials is still running. Every other month with sales is *finished*. It has every return that it will ever get, and stays finished.
- A finished month's bar is solid, an incomplete one's is striped, and a planned one's is an outline.

### The triangle and its chosen month

- **Proved:** Totals by purchase month and by return month agree exactly. Each return in the books is counted once, in the cell for its own two months. A month's headline uses its column's total, which no later date changes.
- The columns run to April 2028, when the last trial ends. A cell is blank once its row's trials ended in an earlier month. A month with no sales keeps its zeros for as long as a trial could have run.
- **Proved:** The month chosen for the panels to explain is one that's shown. It's the reader's latest choice, whenever that's shown and has real or forecast figures. Otherwise it's the month shown with the worst headline, or the month being viewed if none has a headline.
- A coming month is chosen by its column's head, which is a stop for Tab, or by one of its cells.

### Forecasts

A forecast compares an incomplete month's returns with what the finished months had after as many nights, and supposes that it keeps that pace. The pace is judged as if five more returns had come right on time, so that a handful counts for less. This formula, and how near it comes, are only tested.

- **Proved:** The books hold every return up to their date and none after, so redrawing or spoiling a later month changes no forecast.
- **Proved:** The usual timing of returns is counted from all the finished months, and no others.
- **Proved:** There's no forecast until some month has finished, and then each incomplete month has one. It's never less than the returns so far, or more than the month's sales.
- **Proved:** A row's forecast cells add up exactly to its "Still to come", and their totals by row and by column agree. They're whole and never negative, and run from the month after the books' date to the one in which the row's last trial ends.
- The cells' running total is the exact share of the usual remaining returns that are due by each month's end, rounded with halves up. A cell is that total's rise.
- A forecast of 0 is still listed in the panels, and its month can be chosen. A row or a column without forecast cells has no total to come. The triangle's other totals, rates and headlines count only real returns.
- **Proved:** "How last month's forecast did" quotes exactly what the triangle had a month earlier, for each row that had a forecast then. What came, and what's left out, are taken from this month's column.
- That check leaves out the month's own buyers, and says so whenever it has any rows.
- The forecast table has a warning while it lists a month with fewer than 500 sales, such as August 2026. A month of 50 can be forecast at 10% and end at 14%.

### "Last six months"

This switch shows the rows and columns of the six months that end on the books' date, or on December 31, 2026 if that's later, and the four columns after those. Each triangle has its own, which starts off, and which Space or Enter flips.

- **Proved:** The rows shown, with "Earlier", total the same as the columns shown, and each column keeps its total. The switch never hides a forecast or the month being viewed, and hides nothing while it's off.
- It changes no figure or mark of a month that's shown, and the lines beneath add up the totals on screen.
- "Earlier" is one more row, which gathers older months' returns whenever the columns shown have any. It has a total, but no sales, rate or marks, so it can hold the bad month unmarked. It can't be chosen, though its cells choose their columns.
- In a window 390 wide, the switch makes each month's column at least 20 pixels wide, with its figures showing. Sales and headlines stay on their sides there, since a headline can be over 1,000%.

### The race

A measure's *reading* is its rate at a month's end. It *notices* when that goes over the alarm at 18%, and wouldn't have without the bad month. The alarm goes by the exact rate, so 18.02% rings and exactly 18% doesn't.

- **Proved:** A bad month only adds returns, up to the share that the reader chose. Whoever would have sent a sound mattress back still does, on the same day, and no other month's buyers change.
- **Proved:** A reading comes from its own month's books, so nothing later can change it. The forecast's formula takes the worst incomplete month. That each measure is given its own formula is only tested.
- **Proved:** A measure wins when it has noticed by the date being viewed, and no other noticed earlier. None notices a bad month before it's sold, or weak springs until some have been slept on for over sixty nights.
- **Proved:** A reading that rings, but would round to "18.0%", is written as "just over 18%".
- The other chapters still write 18.0%, and follow neither the race's date nor its bad month.
- The race's books follow both. They start hidden, and keep their own chosen month and switch while they're hidden. Their button always reads "Open the books", and comes after the race's settings on a narrow screen.
- Those books mark the bad month once some of it has been sold. If a column has any of its returns, the panel says how many "were bought in the bad month", since some would have come back anyway. It doesn't then call the headline too high, too low or about right, which supposes a true rate of 14%.
- After weak springs, sound months can be forecast over the alarm. With small sales, a measure can miss a fault though it notices a milder one.

### The prediction

- A prediction belongs to the twelve sales that were showing when any month of it was last drawn on.
- **Proved:** It's scored only against the sales that are saved with it, and has no score while any others show. The miss that's quoted is a month that the reader predicted, with its headline on those sales. That it's her biggest miss, and her average, are only tested.
- While other sales show, its line is drawn only beside its own card. That card and the verdict offer to bring its sales back. One that an earlier version of the page saved is treated in the same way until it's drawn on, but has no sales to bring back.
- **Proved:** The top of the story's headline chart is the smallest multiple of 10, from 30% to 100%, that holds its exact headlines, or 100% if none does. That it goes by just those revealed so far is only tested.
- A prediction is always made on a scale of 30%, though headlines can go higher, and is then shown on the chart's.

### Drawing and scrolling

- The mouse draws in any direction. A tap draws, and so does a finger that starts sideways, wherever it goes next. One that starts up or down scrolls the page and draws nothing, and a diagonal start may do either. The start is the first 10 pixels, and a finger that stays within them is tapping. One that lands on a coasting page only stops it. A stylus counts as a finger.
- Each card that asks for a drawing ends with a button that hands its chart the arrow keys. Tab goes on from that button, and Shift+Tab returns to it. The months' cards have nothing to press, so Tab passes over them, and they're read by scrolling, as with Space.
- A mouse or a finger never gives a chart the keys, and takes them away if it had them, so that they scroll the page and change no drawing. Tab then goes on from the card being read, starting with that card's own buttons. It does the same if a chart is scrolled away while it has the keys.
- Every stop of Tab and Shift+Tab is in view, as tested in windows of five shapes. Enter on a switch, or on any button but a chart's, keeps the reader's place.

### Undoing, saving and links

- Back undoes one change of the sales. That's a stroke, a shape, bringing a prediction's sales back, or the keys pressed from when the chart is given them until it loses them, as it also does to another window. Keys pressed after Back or Forward are a new drawing.
- A prediction has no undo, whether it's changed by drawing, "It stays at 8%" or "Rub it out".
- The sales are kept in the page's address, so a link shares them. The prediction, its sales and "My sketch" last as long as the tab does, even through a reload, and aren't part of a link. "My sketch" is the latest sales that weren't one of the shapes. Neither a link nor a reload keeps the switches or the bad month.

### Windows and contrast themes

- The page fits a phone either way up. From 320 by 210 up, each card can be read, no labels on the story's charts overlap, and the card's own chart is at least 50 pixels high. That's the sales chart if the card offers it to draw on, and otherwise the headline's.
- With under 296 pixels of height for the charts, the piles of returns are left out, and with under 240, all but the card's own chart.
- In a light or a dark contrast theme, every kind of mark on the charts and triangles shows, in the theme's own colors. The prediction's dots become rings, and the bad month's band gets dashed edges.

## The code

The code is in site/src/.

- rules/ has the model and its claims, with no vars or views. Read cohort.stet, books.stet, triangle.stet, forecast.stet, arrivals.stet, check.stet, excerpt.stet and measures.stet in that order.
- story/ is the first chapter. Its focus.stet keeps the keyboard's place, and story.css begins by describing its layouts.
- ledger/ is the second. Its spread.stet puts the panels beside the triangle, which grid_rows.stet fills in and grid.stet draws.
- race/ is the third, and borrows the ledger's spread.stet and hindsight.stet.
- charts/ has what they draw with. The reader draws on pad.stet, and pad_input.stet says what her pointer and keys do there.
- sketch.stet holds what she has drawn.

A file's tests are beside it. The tests of a behavior that spans files are in drawing.tests, undo.tests, saving.tests, links.tests, keyboard.tests, story/layout.tests or ledger/last_six_months.tests. They share helpers.tests. At the project's top, the scripts in test/ drive Chromium for what a test in Stet can't try, which is contrast themes, a coasting page and the middle button.

The page uses Stet's look, tooltips and toasts, and extra/data_table for the forecasts and their check. The triangle is a plain `<table>`, since it's a heat map with totals along two edges and an outlined column, and must not be sorted or turned into cards. The tabs widget wasn't used for the shapes of sales, because they set a value and have nothing to show beneath them.
