# Returns Still to Come

A web page about why a hundred-night trial makes a mattress company's return rate look low while it grows, and alarming when it stops.

Scroll down. You draw next year's sales and predict the rate, by dragging or with the arrow keys. Then each month's buyers send their mattresses back as you scroll. A triangle of purchase month against return month shows why the headline moved, a slider opens the books on any month's end, and a switch shows just the last six months. Forecasts fill in the rest of the triangle, and are checked a month later. Last, you spoil one month's mattresses, see which of three measures notices first, and can open that company's books to see why. Your sales are kept in the page's address, so you can share them, and Back undoes a change to them.

    stet run --watch                    # serves it at http://127.0.0.1:8080
    stet prove --thorough               # proves the claims
    stet test --thorough --scripts      # needs Chromium
    stet release                        # writes the site to site/dist

It's written in Stet, and has no server. Stet's pages are experimental, and this one has only been tried in Chromium.

## A question for the owner

**Is the "Earlier" row what you want under "Last six months"?** The ticket drops the older rows, keeps each column's total, and adds up the totals on screen. But the first four columns usually hold returns from those older rows, so the lines beneath would give two different totals, and the brief says that they agree exactly. The brief's rule is kept: whenever older months have returns in the columns shown, one more row, "Earlier", gathers them and is counted with the rows. Otherwise there's no such row, as in all of the ticket's cases.

## The rules that it keeps

These are proved for every sketch, bad month and date.

- **Every return belongs to one sale,** made in the same month or an earlier one. It comes within that sale's hundred nights, and no mattress comes back twice.
- **Totals by purchase month and by return month agree exactly.** Each return in the books is counted in the cell for its own two months. A month's headline is its column's total over its sales, in the triangle of that date or any later one.
- **They still agree for the last six months.** The rows shown, with "Earlier", total the same as the columns shown, and each column's cells add up to the total that it has in the whole triangle. The month being viewed and every forecast cell are among those shown. With the switch off, every month is.
- **The month that's explained is one of those shown.** It's the reader's choice if that's shown and has books or forecast cells. Otherwise no month shown has a worse headline, and it's the month being viewed if none has a headline.
- **A month is incomplete exactly when one of its trials is still running.** Each month with sales is listed once, as incomplete or as finished. Once the books call it complete, they have every return that it will ever get, and it stays complete.
- **Forecasts use only what had happened by the date being viewed.** The books for a date hold every return up to it and none after. Two companies with the same past get the same forecasts, whatever their futures, so redrawing or spoiling a later month changes nothing.
- **Each incomplete month has a forecast,** as soon as any month has finished. It starts from that month's returns so far, and never expects fewer, or more than were sold. The counts of returns by night, which are there for it to learn from, cover all the finished months and no others.
- **A row's forecast cells are whole, never negative, and add up exactly to its "Still to come".** Their totals by row and by column agree exactly. Each month that has a forecast has such cells, from the month after the books' date to the one in which its last trial ends, and nothing after that date can change them. How the total is shared among them is only tested.
- **What the check says was expected is exactly what the triangle had a month earlier,** with one line for each row that had a forecast then. What came, and what's left out, are cells of this month's column.
- **The headline chart's top is the smallest multiple of 10, from 30% to 100%, that holds the headlines it's given,** or 100% if none does. That it's given just those revealed so far is only tested.
- **Each reading in the race comes from its own month's books,** so nothing that happens later can change it. No incomplete month has a worse forecast than the one that's reported.
- **A measure wins when it has noticed by the date being viewed, and no other noticed earlier.** None notices a bad month before it's sold, or weak springs until some have been slept on for over sixty nights.
- **No reading that rings is written as "18.0%".** One that would be is written as "just over 18%", and every other as its usual figure. That the lanes use these words is only tested.
- **Every sound month's true rate is 14%,** to the nearest mattress, however sales go. The bad month's is the share that the reader chose, and it changes no other month's returns.
- **A bad month only adds returns.** Whoever would have sent a sound mattress back still does, on the same day.
- **A prediction is only ever scored against the sales that it's kept with,** and has no score while any others show. The miss that's quoted is one of its own months, on those sales. A blank prediction has no sales.
- **Working out the books, the triangle, the forecasts and their cells, the check, the readings and the winners always finishes,** without a panic.

### Where the proofs stop

They cover site/src/rules/, and say nothing of what a view draws, or of which date, sales and readings it passes to the rules. They count days by the page's own table of months. These are only tested:

- that the page shows those figures, marks the incomplete months and the winners, and keeps to the date on its slider. The triangle, the forecasts, the check, the stage and the race are compared with a plain model on every date, for one awkward year of sales. The ledger and the race must also read the same when later sales are changed.
- that the table of months matches the real calendar, for all twenty-two
- how the forecast uses those counts, how it's split among the coming months, and that each of the race's three measures is given its own formula. These are compared with the same model, which is in rules/model.tests.
- that the switch changes no rate, headline or forecast. Those are worked out without it, and what it shows is compared with the same model on every date. Also that each switch is separate, and isn't kept by a link or a reload.
- choosing a coming month, and that the race's books follow its date and its bad month while the chapters above don't
- the forecast's accuracy, and the nights on which mattresses come back
- that drawing a prediction keeps it with the sales then showing, and the arithmetic of its score. Both are compared with a plain model, through random strokes, shapes, Back and reloads.
- that Tab and Enter reach each chart that you draw on, and that every stop of Tab and Shift+Tab is in view, in windows of four shapes
- that Enter on any other button or a switch leaves the focus on it or in its card, and doesn't move the page
- drawing, scrolling, the story's sentences, links, Back and reloading, and fitting a phone either way up

The views' indexes and ranges are checked as the page runs.

## What was decided

The brief leaves these open, and the owner has settled some of them.

- Sales and the books cover July 2026 to December 2027, and the triangle's columns run on to April 2028, when the last trial ends. The books are viewed at a month's end. Sales go from 0 to 5,000 a month, in steps of 50.
- Nothing is random. Sales are spread evenly over a month, and returns follow one invented pattern, with a rush as the trial ends. Real figures would be noisier, and the page says so.
- A month with no sales has no rate, and isn't marked incomplete, since it has no trials.
- A forecast compares an incomplete month's returns with what the finished months had after as many nights, and supposes that it keeps that pace. The pace is judged as if five more returns had come right on time, so that a handful counts for less. There's no forecast until some month has finished.
- "Still to come" is split among the months after the books' date, up to the one in which the row's last trial ends. Its running total is the exact share of the usual remaining returns that are due by each month's end, rounded with halves up, and a cell is that total's rise. So a row's forecast cells are whole, never negative, and add up to its "Still to come", and their totals by row and by column agree.
- A forecast of 0 is still a forecast: it's listed in the readings, and its month can be chosen. A row or a column without forecast cells has no total to come. The other totals, the rates and the headlines count only real returns.
- A cell is blank once its row's trials ended in an earlier month. A month with no sales keeps its zeros for as long as a trial could have run, so the band has no gap.
- A coming month is chosen by its column's head, which is a stop for Tab, or by one of its cells. A chosen month with neither books nor forecast cells gives way to the worst headline, until it has either again.
- "Last six months" shows the rows and columns of the six months that end on the books' date, or on December 31, 2026 if that's later, and the four columns after those. It changes no figure or mark of a month that's shown, and the lines beneath add up the totals on screen. Each triangle has its own switch, which Space or Enter flips. It starts off, and isn't kept by a link or a reload.
- The "Earlier" row has just the older months' returns that came in the columns shown, and their total. It isn't a month, so it has no sales, rate or marks, and can't be chosen, though its cells choose their columns.
- A chosen month that the switch hides gives way to the worst headline among those shown, or to the month being viewed if none has a headline. It's chosen again once it's shown, unless another has been chosen since.
- In a window 390 wide, the switch makes each month's column at least 20 pixels wide, with its figures showing. Sales and headlines stay on their sides there, since a headline can be over 1,000%.
- "How last month's forecast did" expects exactly what the triangle showed a month earlier. It leaves out the month's own buyers, and says so whenever it has any lines.
- The race's books start hidden, and have their own chosen month and switch, which they keep while they're hidden. Their button always reads "Open the books", and on a narrow screen it comes after the race's settings. They mark the bad month once some of it has been sold. If a column has any of its returns, the reading says how many "were bought in the bad month", since some would have come back anyway. It doesn't call the headline too high, too low or about right, since that verdict supposes a true rate of 14%.
- The top of the story's headline chart is the smallest multiple of 10 that holds the exact headlines so far, from 30% to 100%. A prediction is always made on a scale of 30%, and is then shown on the chart's.
- The forecast table has a warning under it while it lists a month with fewer than 500 sales, since a month of 50 can be forecast at 10% and end at 14%. August 2026 is such a month.
- The alarm goes by the exact rate, so 18.02% rings and exactly 18% doesn't. Only the race says "just over 18%". The other chapters round it to 18.0%.
- A measure *notices* the bad month when it goes over 18% and wouldn't have without it. The bad month is only in the last chapter, so the story above it stays true. Neither a reload nor a link keeps it.
- Each card that asks for a drawing ends with a button that hands its chart the arrow keys. Tab goes on from that button, and Shift+Tab returns to it. The months' cards have nothing to press, so they're read by scrolling, as with Space, and Tab passes over them. If a chart is scrolled away while it has the keys, Tab goes on from the card being read.
- A prediction belongs to the twelve sales that were showing when it was last drawn on, and drawing on any month moves all of it. While other sales show, it has no score, and its line is drawn only beside its own card. That card and the verdict offer to bring its sales back, which Back undoes.
- "It stays at 8%" and "Rub it out" have no undo.
- A prediction that an earlier version of the page saved has no sales. It's treated in the same way until it's drawn on, but has none to bring back.
- The prediction, its sales and "My sketch" last as long as the tab does, even through a reload, and aren't part of a link. "My sketch" is the latest sales that weren't one of the shapes.

## The code

In site/src/, rules/ has the model and its claims, with no vars or views. Read cohort.stet, books.stet, triangle.stet, forecast.stet, arrivals.stet, check.stet, excerpt.stet and measures.stet in that order. story/, ledger/ and race/ are the three chapters, and the race borrows the ledger's spread.stet and hindsight.stet. charts/ has what they draw with, sketch.stet holds what the reader has drawn, and story/focus.stet keeps the keyboard's place.

The page uses Stet's look, tooltips and toasts, and extra/data_table for the forecasts and their check. The triangle is a plain `<table>`, since it's a heat map with totals along two edges and an outlined column, and must not be sorted or turned into cards. The tabs widget wasn't used for the shapes of sales, because they set a value and have no panels.
