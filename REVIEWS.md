# Reviews

## 2027-01-09, at cd59371

One bug, which takes a browser crash. I found no wrong figure, verdict or offer.

### What I tried

All of it was on the built site in Chromium, and none on a real phone or on paper.

- 300 drawn sheets, with thin parts, offsets, odd bands and fixed parts. Their figures, verdicts,
  solver's first offers and shared tolerances all matched a brute-force search of my own.
- 40 odd spellings in Size, such as fractions, commas, exponents, huge numbers and pasted dashes.
- Using limits and then undoing, moving or removing the row. Ctrl+Z in fields and in dialogs.
  Double clicks on Use, Remove and the dialogs' offers, from a phone's width to a desktop's.
- Two tabs on one stack-up, deleting it in one, and coming Back to a tab after the other had saved.
- Damaged links, full storage, which warns, and killing the browser, which lost nothing typed.
- 52 rows, 45 such stack-ups in the menu, a phone's layout, and PDFs, including from dark mode.

### Bug: after a crash, a link says that it was opened, but another stack-up is shown

**Input.**

1. Make a link to "Pin in a hole": Hole 12.000 +0.018 −0.000 opens the gap, Pin 12.000 ±0.010 closes
   it, and the gap must be 0.010 to 0.060.
2. In a new browser profile, open the page and change the example's title to "My fixture". Seven
   seconds later, change its smallest gap to 0.040 and press Enter. It says "Guaranteed to fit".
3. Five seconds later, kill the browser and all its processes with SIGKILL.
4. Start it again on the same profile, and make the link the first visit to the page.

**Right answer.** "Pin in a hole" is open and says "Too many won't fit", and the menu lists both
stack-ups. The link holds that stack-up, and the page says that it has opened it. This is also what
happens if the browser is closed properly in step 3.

**What it did.** The notice read "Opened “Pin in a hole” from the link.", but the page showed "My
fixture" and **"Guaranteed to fit"**. The menu listed only "My fixture", even after a reload, and
the link was gone from the address. So someone who trusts the notice, and doesn't check the title or
the rows, reads a guarantee for parts that don't fit.

It happened in three runs of three, and with 20 seconds in step 3, but not with 90. The work from
before the crash was kept, and following the link a second time opens it.

### For the owner to decide

README.md names each of these, and none counts as a bug.

- **Should limits that are an odd number of microns apart get an equal ±?** The ticket asks for one,
  but `12 +0.025/0` gives 12.012 +0.013 −0.012, which keeps the worst case exact. Such bands are
  common on drawings.
- **Can limits be typed on your phone?** Size keeps the number keypad, as the ticket asks, and that
  usually has no slash, space or plus.
- **Should a slip in a deviation get a caution?** `12 +0.018/-18` offers "Use 3.009 ±9.009", whose
  lower limit is −6 mm. It's taken without a warning, and the row then counts as an offset.
- **Should the solver suggest turning an offset round?** Take Hole 12.000 +0.010 −0.000, which opens
  the gap, Pin 11.990 ±0.005 and Runout 0 ±0.010, which close it, and a gap of 0.050 to 0.100.
  Runout would fit from −0.075 to −0.045, which no row can hold. Solve says "No tolerance would do",
  since "it would have to be shorter than nothing", though an offset may be.

## 2027-01-09, second review, at 57dabe6

One more bug, which takes no crash. Again I found no wrong figure, verdict or offer for a stack-up.

### What I tried

I looked where the first review hadn't. All of it was on the built site in Chromium, with touch only
emulated. I didn't try the first review's bug again, and have no new question for the owner.

- 150 drawn sheets of up to 52 rows, with sizes and tolerances of up to 10 m, against exact
  arithmetic of my own. I compared the figures, margins, ranking, "Expected not to fit", Tightest
  and Loosest, and the "Or ±" offers, and checked that each offer fits and earns its badge.
- Moving rows by mouse, keys and touch, and undoing in the middle of a drag.
- Double clicks and taps that open the solver with an offer under the pointer. Holding Enter on
  Solve, Remove and Delete. Changing the solver's dimension and then taking its offer.
- Ctrl+Z in the title after opening another stack-up. Back and Forward around a link, and back to
  Fixed marks that another tab had changed, with and without the browser's page cache.
- Storage that's blocked or cut short, which both warn, and odd characters in names and numbers.
- Links with a query or an escaped `=`, one that loads while another tab is typing, and two at once.

### Bug: when two links load together, both tabs show the same one, and the other isn't kept

**Input.**

1. Make two links. In each, Hole 12.000 +0.018 −0.000 opens the gap, Pin closes it, and the gap must
   be 0.010 to 0.060. "Pin 11.975" has a Pin of 11.975 ±0.009, and "Pin 12.021" one of 12.021 ±0.009.
2. Put both on another page, as in a colleague's message. To stand for a slow connection, have the
   server wait one second before it sends the site's script.
3. In a new browser profile, Ctrl+click the first link, and 0.6 seconds later the second.

**Right answer.** One tab shows "Pin 11.975" and "Guaranteed to fit", the other shows "Pin 12.021" and
"Can't fit", and the menu lists both. Each tab says that it has opened its link, and README.md says
that each tab keeps its own stack-up open.

**What it did.** Both tabs showed the same stack-up, and which one varied. At worst, the notice read
"Opened “Pin 12.021” from the link." over "Pin 11.975" and **"Guaranteed to fit"**, though no
assembly in that link fits. The other stack-up wasn't in the menu, even after a reload, and nothing
warned of it. Someone who opens two versions of a design to compare them sees one of them twice.

It happened in 8 runs of 8, and in 8 of 8 with a wait of two seconds and clicks a second apart. It
needs no slow server if the two tabs are opened at the same moment: that failed in 15 runs of 16, in
a profile that already had saved work, which was kept. With no wait at the server, links that were
opened 0.05 seconds or more apart were always right.
