# Placement File Inspector

This web page checks a circuit board's placement file before the board is assembled. It's for an engineer at an assembler, who gets that file from a customer. The file lists each part's name, package, position, rotation and side, but often doesn't say what units it's in, or whether its underside is mirrored.

The page draws both sides of the board. It weighs the evidence for millimeters, inches and mils, which are thousandths of an inch. It points out a mirrored underside, repeated names and parts that collide. Then it saves a report for the customer, and positions in millimeters for a placement machine.

It has no server, and the customer's file is neither sent nor stored. It's written in Stet, whose pages are experimental, and it has been tried only in Chromium.

## Check your first board

Start the page with this command, which needs Stet and Node 22.15 or later, and open the address that it prints.

    stet run --watch

The page opens on a sample. You can drop a file on it, but for now press **Paste rows**, paste these, and press **Inspect**.

```
Ref,Package,X,Y,Rot,Side
R1,0603,400,200,0,top
R2,0603,440,200,0,top
U1,SOT-23,1200,800,90,top
J1,USB-C,800,100,0,top
C1,0603,-400,200,0,bottom
C1,0603,-1100,700,0,bottom
```

Under **Findings**, the page tells you five things.

- The units are “Mils, inferred”.
- The underside “Looks mirrored”.
- R1 and R2 collide, 0.584 mm deep. Press that collision to zoom in on it.
- The name C1 is repeated, on lines 6 and 7. You can press that too.
- J1 is drawn as a cross, since the page has no size for USB-C.

Choose **X negated** to put the underside right, press **Confirm mils**, and press **Save positions**. There's no warning, and you get this file, which is called `Pasted text positions in mm.csv`. If you had dropped the rows as f.csv, it would be called `f.csv positions in mm.csv`.

```
Ref,Package,X (mm),Y (mm),Rot,Side
R1,0603,10.1600,5.0800,0.0000,top
R2,0603,11.1760,5.0800,0.0000,top
U1,SOT-23,30.4800,20.3200,90.0000,top
J1,USB-C,20.3200,2.5400,0.0000,top
C1,0603,10.1600,5.0800,0.0000,bottom
C1,0603,27.9400,17.7800,0.0000,bottom
```

The collision and the repeated name are still there, since they're for the customer to settle. **Save report** writes the findings as text, to send to them.

With a real file, you'll use the other three panels too. Under **Package sizes**, you choose or add the customer, and fill in the sizes that are missing. **Rows** says what became of each line. **File** shows the text, and lets you choose the columns.

Before you send positions to a machine, read [what can be saved wrongly](#what-can-be-saved-wrongly).

## What's proved, and what's only tested

A rule that's proved holds for every input. One that's only tested holds for the examples and the generated files that were tried.

Here and on the page, a row is *placed* if it has a position on the board. It's then drawn as an outline, or as a cross if its package has no size.

**Reading a file is only tested.** That means finding its lines, headings and cells, reading a number, unit or side from a cell, and deciding which rows are too damaged to place. So the proofs wouldn't notice if “bottom” were read as the top.

**The page itself is only tested.** The proofs are about the rules in site/src/rules, and not about passing one rule's answer to the next, or showing it on the page or in the report. They don't rule out a panic either, since indexes and arithmetic are checked at run time.

Within those bounds, these rules are proved.

- **Parts on opposite sides never collide.** A part collides just if its outline overlaps another's on the same side, and every such pair is listed until the list is full. Whether two rotated outlines overlap is only tested, against a second method.
- **You're told if the rotations checkbox would change which parts collide.** In the unit and flip in use, every part that would start or stop colliding is found, and no other. If there's none, nothing is reported. The words are only tested, and so is comparing with the collisions that are shown.
- **Every row is drawn, or listed with a reason.** Each line that isn't blank is in the list of lines exactly once, and each row with no outline has a reason. It's only tested that a sound row is placed, and that a damaged one gets the right reason.
- **A part's row isn't taken for a note.** No note would read as a part, whichever three columns are chosen for X, Y and the rotation, and each note is what its reason says. It's only tested that a damaged row is still a row, and that exporters' usual notes are notes.
- **A part is laid out as its row has it.** Its name, package, position, rotation and side come from its own row, unless you gave a side for the whole file. Its center is that position, flipped and scaled as you chose. Its outline is turned by that rotation, reversed on the underside if you ask. Finding the middle for a flip, an outline's corners and marked edge, and noticing slipped cells are only tested.
- **Rows in different units, or under headings that don't match, are never drawn or saved together.** Every placed row that states a unit states the same one, and none is under headings that were found not to match. Finding the latest mention and headings, comparing the headings, choosing the unit to keep, and drawing the rows that agree are only tested.
- **An unknown package never gets a guessed size.** A part gets an outline just if its package's line has both lengths, or links lead to a line that has. The outline has those lengths, swapped once for each swapped link. Names have to match, but for case and the spaces around them. The standard sizes, the reason for a cross, and the lengths in the table and the report are only tested.
- **A package's line comes from the first table that has it, in [the order below](#package-sizes).** An edit changes no other line of its table, and Reset removes the line. The line that an edit makes is only tested.
- **An import is taken whole or not at all.** A file that's accepted gives one package for each line under its headings that isn't blank. Each goes into the table, in place of any line of the same name, and nothing else changes. It's only tested that a good file is accepted, that a bad one is refused and changes nothing, and that the message's counts are right.
- **Units are labeled as inferred until they're confirmed.** The label starts with the unit in use, and ends in “inferred” unless it's confirmed. Opening a file, choosing other columns or trying a unit leaves the units unconfirmed, and new evidence never changes confirmed ones. Only the Confirm button confirms them. Which unit fits best is only tested, and so is that the button confirms the one that it names.
- **A unit that's written after every placed position is the inferred one.** If there's a placed row, and all of them have one unit after both X and Y, that unit is inferred, however badly it fits. In no other case is a unit taken as written. The verdict's words are only tested, with the units that it says fit better.
- **Repeated names are pointed out.** Every name that's on two rows is found, with just the rows that have it. Giving each row its name is only tested, even for a sound row.
- **Every placed row is in the saved positions exactly once, where it's drawn and on its own side.** The lines are in the file's order, and there's no other under the headings. Each has the part's name, package, center, own rotation and side. Numbers are rounded to four decimals, and none is -0.0000. The headings, commas and quotes are only tested, and so is that the board saved is the one shown.

The compiler also checks that the page's code never uses the network.

These rules are only tested.

- One customer's table never changes what's drawn or reported for another, or with none chosen. Only the chosen customer's table is looked in, and only the table that's shown is edited. Adding, choosing, deleting and saving are tried in one tab and in two.
- An exported table comes back the same.
- Saving positions gives [its warnings and the file's name](#saved-positions). The underside's are tried for every verdict with every flip.
- Saved positions draw the same board again, but for rounding. That's tried on generated boards in any unit and flip, and on names made of quotes, separators and `#`.
- The customer's file isn't stored.
- Mirroring, the crosses' size on the screen and the limits on a file's size are as described below.

## Rules and limits

Look up [files](#files), [rows and notes](#rows-and-notes), [numbers](#numbers), [joined files](#joined-files), [stated units](#stated-units), [weighing the units](#weighing-the-units), [mirroring](#mirroring), [package sizes](#package-sizes), [importing and exporting](#importing-and-exporting), [the drawing](#the-drawing), [collisions](#collisions), [the report](#the-report) or [saved positions](#saved-positions).

### Files

**Separators.** A file has one row to a line. Its cells may be separated by commas, semicolons, tabs or spaces.

**Headings.** The page knows the headings of KiCad, Altium and EasyEDA, and Chinese ones. Those were tested on made-up files, and no real exports. A file's headings are the first of its top 200 lines that names the most columns. You can choose among the first 200 columns.

**Encodings.** Text may be UTF-8, UTF-16 with a byte-order mark, GBK or Latin-1, and the page doesn't say which it guessed. Latin-1 that's also valid GBK is read as that, which garbles “µF” but no number. One bad byte makes a whole UTF-8 file read as another encoding, and then no row with a side in Chinese is placed. A name that's garbled is saved that way.

**Size and speed.** A file may have up to 2 MB and 20,000 lines. On the site that `stet release` builds, 10,000 parts take about 3 seconds to open, and 20,000 take about 4. Under `stet run --watch`, 20,000 take about 7. Those times are from headless Chromium, on four cores.

### Rows and notes

**Notes.** A note is a line of headings, a line above the first of those, a comment that starts with `#`, or a line of empty cells. A spreadsheet's error, such as `#REF!`, doesn't start a comment.

**In doubt, a line is a row.** Wherever it stands and however it starts, it's a row if any separator gives it three cells that are numbers or sides. So is a preamble or a comment that has a cell for every column, with three filled in, unless the file is separated by spaces. A row behind a `#` is listed as commented out, and isn't drawn.

**A badly damaged row can pass for a note,** as `U1 SOT-23 ? ? 0 top` does above the headings. It isn't counted among the rows, so read the notes that the report quotes.

**Damaged rows aren't repaired.** A row with a blank rotation or side, or the wrong number of cells, is listed. Spare separators are allowed, but a row that's longer than the others is listed if its cells may have slipped. A slip that leaves a row the usual length is only noticed if a cell then can't be read.

**Protel's rows are trusted,** since they end in a free comment. So a blank cell shifts the ones after it, and a blank rotation before the comment “100” reads as 100°. The same goes for any file between spaces whose rows end in a comment.

**Some rows have no name,** and so never repeat one. They're those that are commented out, and those that are listed as coming from another file.

### Numbers

**A point is always decimal,** so 1.250 is never 1250.

**A comma may be doubtful.** A position is doubtful if it has one to three digits, other than a lone zero, then a comma and exactly three digits, with or without a unit. If any X or Y has a decimal point, even in a row that's damaged or commented out, a row with a doubtful position is listed and not drawn.

**Otherwise a comma is decimal** if the file is separated by semicolons, or has other decimal commas. So 1,250 mils can still be read as 1.25 where no position has a point.

**A sign** makes no difference to how a comma or a point is read. The largest number that's read is 1,000,000,000.

### Joined files

Two files may be pasted as one. Every row is read by one set of columns, as this section says, and in one unit, as the next says.

**The headings have to match.** The rows under another line of headings are drawn only if each column that's read has the same heading there, or one that the page knows to mean the same. No likelier heading for that column may be elsewhere on the line, as Designator is for Name. Otherwise the rows are listed, and the reason names that line.

**Which headings count.** The ones to match are those that the columns are read by. They're a later file's if they name more columns than the first's, and then it's the first file's rows that are listed. Another line of headings that's spelled differently can itself be listed as a row that's left out.

**Recognizing headings.** A line is recognized if it has three headings that the page knows, no number or side, and a cell for each column that the file's own headings name. Between spaces, half of its words have to be known. A line with a name such as U1 in the name's column is a damaged row, unless a known heading has moved.

### Stated units

**A row's stated unit** is the one after its numbers, or else the latest mention above it. The page keeps one unit, and lists the rows that state another. The kept unit is what “The file mentions”.

**A mention** is “Unit” or `单位`, then a colon or an equals sign, and then the unit, as in `## Unit = mm, Angle = deg.`, `Units used: in inches` and `单位：毫米`. The colon may be the Chinese one. The mention or its unit may be in quotes or brackets, and may come before a full stop or spare separators. A unit in the heading of X, or else of Y, is a mention too, as in `X (mm)`.

**The words for units** are mm, millimeters, millimetres, 毫米, in, inch, inches, 英寸, mil, mils and thou, in any case. Nothing else is a mention, such as `All in inches` or `Unit: 0.001 inch`. Nor is anything on a line that has three cells that are numbers or sides.

**The first row's unit is kept.** A row that's commented out, has no position or is under headings that don't match has no say.

**But where only the units after numbers disagree, the usual one is kept.** That's the most common among the rows down to the first that goes by a mention, or the first of a tie. It gives way to the first row's if such a row disagrees with it, or if rows are under mentions that differ.

**A few units among plain numbers are strays.** Suppose that no row goes by a mention, and at least as many rows have a plain X as have the usual unit after it. Then the rows that have a unit are listed, unless a note gives that unit too.

### Weighing the units

**Points.** Each unit gets points against it for overlaps, an odd board size, an odd share of the board covered, and disagreeing with what the file mentions. The parts are weighed with the flip and rotations that you've chosen. The thresholds, in unit_evidence.stet, are rules of thumb.

**The fewest points win,** and a tie goes to the smaller board. The page says when the result is narrow, tied or poor.

**A unit after every placed position** wins without points, but still has to be confirmed. The verdict names any unit with fewer points against it, and then says to ask the customer.

**The verdict can be wrong.** A unit in a heading, in a note or after only some numbers can be outweighed. So a small board with real collisions can be drawn in larger units, where they vanish. The wrong unit can even “fit far better” on a tiny or nearly empty board, or on the board's length alone if no part has a size.

### Mirroring

**The flips.** The underside is tried with X or Y negated, and flipped in X or Y about the middle of the top side's parts. No flip is applied until you choose it. A flip moves only positions, since exporters differ, and rotations have their own checkbox.

**“Looks mirrored”** means that a flip brings clearly more parts into the top's area, or clearly more capacitors (C1) under chips (U1, IC1). The area has a margin, and grows if the underside spans more.

**The flip also has to leave nine tenths of the underside in that area.** So one that brings in 4 parts of 5 is named, but the summary says “Doesn't line up”.

**The verdict can rest on one part,** or suggest the wrong axis. A file with only an underside can't be flipped, and isn't said to be mirrored, unless you paste it with the top's file.

**Flipped in X or Y is approximate.** It's off by twice the distance between the middle of the top's parts and the board's own. That middle also moves if one of their rows isn't placed, and the underside then moves twice as far.

### Package sizes

**The order of the tables.** A package is looked up in the chosen customer's table, then in your own, then in the standard one. The first line for that name decides, even if it gives no size, and the page says whose line that is.

**The standard sizes** are nominal bodies with their leads, turned as KiCad turns them, whichever tool wrote the file. They haven't been checked against datasheets. A bare code such as 0603 is taken as imperial. Names that come in several sizes, such as SOIC-8 and QFN-32, have no standard size.

**Whose table changes.** Editing, swapping, resetting, importing and exporting act on the chosen customer's table, or on your own if none is chosen.

**Choosing a customer.** Adding a customer chooses them, and Delete is for the chosen one. Each tab has its own choice. Opening a file or a sample, reloading, or deleting that customer in any tab leaves none chosen. A file that's refused changes nothing.

**Storage.** The tables are kept in this browser. Your own has about 5 MB of its storage, and the customers' have as much as it allows. If a change can't be saved, the page says so, and the change lasts only until a reload.

**Same as.** In place of lengths, a line may link its package to another, as it is or with X and Y swapped. The other name is looked up in the usual order, so a link in your own table can lead to the chosen customer's line. Links that loop, or end at a package with no size, give no size and show neither length. The search for the other package offers the first 50 matches, with an exact one first, and never the package itself.

**Editing a link, or another table's line.** Typing a length over either makes a plain line, which keeps the other length that was shown. Swap on another table's link copies the link, switched.

### Importing and exporting

**Export** and **Import** share one table of sizes as CSV. Press Import and choose the file. One that's dropped on that button is opened as a placement file, in place of the one that was open.

**The file** is separated by commas, and has a placement file's encodings and limits. Its first line that isn't blank is `Package,Along X,Along Y,Same as,Swapped`. Spaces around a cell are ignored, and so is the case of the headings and of `yes`.

**Its lines** each need five cells, even one that's only a name, and `,,,,` is a line with a blank name. A length has a decimal point, and never a comma. A link may name a package that no table has yet. A line that replaces another brings its own spelling of the name.

**A table has no limit of its own,** so several imports can make one that's too large for a file. It's still exported in full, and the page says to split it before importing.

**Spreadsheets.** The export puts `'` before a name that a spreadsheet would run as a formula, and importing takes it off again. A spreadsheet that saves the file may turn 0603 into 603, which is another name.

### The drawing

**An outline** is a rectangle that's centered on the file's position, and turned counterclockwise.

**Its white edge** shows its rotation. It isn't pin 1, which a placement file doesn't give. It's the left edge at 0° as seen from above. Turning the board over never moves it to the part's other end.

**Underside rotations are as seen from below.** Once that checkbox is ticked, an underside part's white edge is on its left at 0° as seen from below. After **Turn over**, the part then looks as a top part of the same rotation does from above.

**A cross** keeps its size on the screen at any zoom, and so do its name and the area that takes its clicks.

**With over 500 placed rows,** a board is too slow to draw again at every step of a zoom. So during a pinch or small turns of the wheel, its crosses catch up whenever the zoom pauses or has changed threefold. A step that doubles or halves the zoom, as the buttons do, resizes them at once.

**With over 2,000 outlines,** the drawing names only the crosses, the parts that you've picked, and those that collide if every pair is listed.

**On a very narrow board,** pressing a collision can leave it small. On one of 10 × 600 mm, a 1206 can be left under 10 pixels wide.

### Collisions

**Outlines collide if they cross by more than a micron.** So touching is allowed, and clearance isn't checked. A cross isn't checked at all.

**Up to 200 pairs are listed,** deepest first, and the page says if there are more. They needn't be the deepest 200, so the worst collision can be missing from the list and the report.

**The rotations checkbox.** The page and the report say how many parts would start colliding if you switched it, and how many would stop. They say nothing if the same parts would collide in other pairs. Switching it also weighs the units again, so until they're confirmed it can change the inferred unit, and the collisions with it. The page doesn't warn of that beforehand.

### The report

**It names the chosen customer, and ends with what was assumed.** That's the size of each package that a placed row names, whose line that is and what it's the same as, the column for each field, any side that you gave for the whole file, and each note.

**With no customer chosen,** it says less of a line that isn't a link. “No size” doesn't say whose line that is, and a line of yours that only repeats the standard one is called “standard”.

### Saved positions

**The file** is UTF-8 with a byte-order mark, and has both sides as seen from above, by the unit and flip in use. A row is saved even if it's a cross, collides or repeats a name. Rot is the row's own number, whatever the rotations checkbox says. With no placed row, the button is disabled.

**Names are saved as they are,** since a machine needs the row's own Ref and Package. No `'` is put before one that a spreadsheet would run as a formula, so the saved file is no safer to open in a spreadsheet than the customer's. A Ref that starts with `#` is quoted, so that its line isn't a comment.

**Saving warns, and never refuses.** It says how many rows were left out, which counts those that are commented out, and no notes. Both the page and the file's name say:

- that the units are inferred, with their label, until they're confirmed;
- that the underside “Looks mirrored” or “Doesn't line up”, if it does and no flip is chosen;
- that the underside is approximate, if it's Flipped in X or Y.

**Opening them again.** They draw the same board in millimeters, with no flip, and with the checkbox and the customer that you had. Opening a file clears both of those, so choose them again.

**A saved file can pass the limits,** since it may gain headings and longer numbers. It's still saved in full, and the page says if it has too many bytes or lines to open, or a position that's too large to read.

### What can be saved wrongly

The page gives no warning of these. Nor does it warn of the limits above on [encodings](#files), [slipped cells and rows that pass for notes](#rows-and-notes), [commas](#numbers), or a verdict on [the units](#weighing-the-units) or [mirroring](#mirroring) that's wrong.

- **Joined headings that are too strange to be recognized** are listed as a damaged row, and the rows under them are read by the wrong columns if they can be.
- **A joined file that states no unit** is read in the other's.
- A file with no headings that's pasted above one with headings is read by those.
- A commented-out row is saved if a joined file's byte-order mark comes just before its `#`.
- A file in centimeters, or in hundredths of a millimeter, is taken for one of the three units, even if it says what it's in. If it's joined to another file, it's read in that one's unit.
- X negated and Y negated are saved as you chose them, even if they don't line the underside up.
- The brackets in a heading don't choose or convert a column. So `X (pad 1)` can be taken for the center, `Rotation (rad)` is read as degrees, and `X (mm),Y (mil)` is read as one unit.
- The wrong column can be saved as Ref, such as Part in place of Location.

## Working on the code

    stet test           # runs the tests, some of them in Chromium
    stet prove          # proves the claims
    stet release        # does both, and writes the site to site/dist

The rules are in site/src/rules, the views are in site/src/views, and the page's state is in site/src. The tests are filed by subject, beside the code that they check. Only job.stet can confirm the units, so a function that's added there needs its own claim.

slow/mistakes.txt lists mistakes that a test or a claim has to catch. `slow/plant_mistakes.py` plants each in a copy of the project, and fails if one gets past. It takes ten to twenty minutes.

Of Stet's own parts, the page uses the look, data_table, zoomable, code_view, uploads, icons, dialog, toasts, tabs, menus, tooltips and combobox. The units and flips are radio cards and not tables, since each is a choice with a picture. These parts were left out:

- data_table's grid, since plain fields show at a glance which sizes are waiting to be filled in.
- panes, since the two halves have to become one scrolling column on a phone.
- shortcuts, since the drawing has its own keys.
