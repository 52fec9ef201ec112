# Placement File Inspector

A web page that draws a circuit board's component placement file, and weighs the evidence for its units, a mirrored underside, repeated names and colliding parts. It has no server, and the customer's file is neither sent nor stored. It's written in Stet, whose pages are experimental, and has been tried only in Chromium.

    stet run --watch    # serves the page, and needs Node 22.15 or later
    stet test
    stet prove
    stet release        # writes the site to site/dist

## Using it

1. Drop a file on the page, paste its rows, or try a sample.
2. Under **Package sizes**, choose the customer, or add them. Fill in the sizes that are missing, or make a package the same as another. Your table and each customer's are kept in this browser, and **Export** and **Import** share one as CSV.
3. Under **Findings**, compare the three units and confirm one. Try the flips of the underside. Press a collision or a repeated name to zoom in on it.
4. **Rows** says what became of each line. **File** shows the text, and lets you choose the columns.
5. **Save report** writes the findings as text, to send to the customer. It names the chosen customer, and ends with what was assumed: the size of each package that a placed row names, whose line that is and what it's the same as, the column for each field, any side that you gave for the whole file, and each note.
6. **Save positions** writes what's drawn as CSV for a placement machine, in millimeters, with both sides as seen from above. Confirm the units and choose the flip first.

## Its rules

**Reading a file is only tested,** in every rule below. That means finding its lines, headings and cells, reading a number, unit or side from a cell, and deciding which rows are too damaged to place. So the proofs wouldn't notice if "bottom" were read as the top.

| Rule | Proved | Only tested |
|-|-|-|
| Parts on opposite sides never collide. | A part collides just if its outline overlaps another's on the same side. Every such pair is listed, until the list is full. | Whether two rotated outlines overlap, which is compared with a second method. |
| You're told if the rotations checkbox would change which parts collide. | In the unit and flip in use, every part that would start or stop colliding is found, and no other. If there's none, nothing is reported. | That it's compared with the collisions that are shown, and its words. |
| Every row is drawn, or listed with a reason. | Each line that isn't blank is in the list of lines exactly once. Each row has an outline, or else is among those not drawn, with a reason. | That a sound row is placed, and that a damaged one gets the right reason. |
| A component's row isn't taken for a note. | No note would read as a part, whichever three columns are chosen for X, Y and the rotation. A note is what its reason says, such as a line that starts with `#`. | That a damaged row is still a row, and that exporters' usual notes are notes. A row that's damaged enough can pass for a note. |
| A part is laid out as its row has it. | Its name, package, position, rotation and side are read from its own row, unless you gave a side for the whole file. Its center is that position, flipped and scaled as chosen. Its outline is turned by that rotation, reversed on the underside if you ask. | Finding the middle for a flip, and an outline's corners and marked edge. Noticing that a row's cells have slipped, which is sometimes missed. |
| Rows in different units, or under headings that don't match, are never drawn or saved together. | Every placed row that states a unit, after its numbers or by the mention that was found above it, states the same one. No placed row is under headings that were found not to match. | Finding the latest mention and the latest headings, and comparing those. Which unit stays, and that the rows which agree are drawn. |
| An unknown package never gets a guessed size. | A part gets an outline just if its package's line has both lengths, or links lead from it to a line that has. The outline has those lengths, swapped once for each swapped link. Names have to match, but for case and the spaces around them. | The standard sizes, the reason that's given for a cross, and the lengths that the table and the report show. |
| One customer's table never changes what's drawn or reported for another, or with none chosen. | Only the order of looking up, and that an edit keeps to its line. A package's line comes from the first of the customer's table, your own and the standard one that has it. An edit changes no other line of its table, and Reset removes the line. | The rule itself: that only the chosen customer's table is looked in, and only the one shown is edited. The line that an edit makes. Adding, choosing, deleting and saving, in one tab and in two. |
| An import is taken whole or not at all, and an exported table comes back the same. | A file that's accepted gives one package for each line under its headings that isn't blank. Each goes into the table, in place of any line of the same name, and nothing else changes. | That a good file is accepted, and a bad one is refused and changes nothing. The counts in the message. That an export comes back the same. |
| Units are labeled as inferred until they're confirmed. | The label starts with the unit in use, and ends in "inferred" unless it's confirmed. A new file, other columns or trying a unit leaves the units unconfirmed, and new evidence never changes confirmed ones. Only the Confirm button confirms them. | Which unit fits best, that the button confirms the one that it names, and that positions saved before then have the label in their file's name. |
| A unit that's written after every placed position is the inferred one. | If there's a placed row, and all of them have one unit after both X and Y, that unit is inferred, however badly it fits. In no other case is a unit taken as written. | The verdict's words, with the units that it says fit better. |
| Repeated names are pointed out. | Once each row has been given its name, every name that's on two rows is found, with just the rows that have it. | Giving each row its name, even a sound row. One that's commented out, or is from a joined file that doesn't match, has none. |
| Every placed row is in the saved positions exactly once, where it's drawn and on its own side. | There's one line for each outline and each cross, in the file's order, and no other under the headings. It has the part's name, package, center, own rotation and side. Numbers are rounded to four decimals, and none is -0.0000. | The headings, the commas and quotes between the cells, that the board saved is the one shown, the file's name, and the count of rows left out. |
| Positions are never saved without a warning while the underside is in doubt. | Nothing. | The warning and the file's name, for every verdict with every flip. |
| Saved positions draw the same board again, but for rounding. | Nothing. | It's tried on generated boards in any unit and flip, and on names made of quotes, separators and `#`. A file that's past the limits on size or numbers doesn't open whole, and the page warns of that. |

The compiler also checks that the page's code never uses the network. That the file isn't stored is only tested.

The proofs are about the rules in site/src/rules. Passing one rule's answer to the next, and showing it on the page or in the report, is only tested. So are mirroring, the crosses' size on the screen and the limits on a file's size. The proofs don't rule out a panic either, since indexes and arithmetic are checked at run time. Only job.stet can set a confirmation, so a function that's added there needs its own claim.

slow/mistakes.txt lists mistakes that a test or a claim has to catch. `slow/plant_mistakes.py` plants each in a copy of the project, and fails if one gets past. It takes about ten minutes.

## What it decides, and the limits

**Files.** Cells may be separated by commas, semicolons, tabs or spaces, with one row to a line. Headings are recognized in the styles of KiCad, Altium and EasyEDA, and in Chinese. Those were tested on made-up files, and no real exports. The headings are the first of the top 200 lines that names the most columns, and you can choose among the first 200 columns. Text may be UTF-8, UTF-16 with a byte-order mark, GBK or Latin-1. Latin-1 that's also valid GBK is shown as that, which garbles "µF" but no number. A file may have up to 2 MB and 20,000 lines. One of 10,000 parts takes about five seconds to open, and one of 20,000 about 25. Above 2,000 parts the drawing leaves out most names.

**Commas and points.** A position is doubtful if it has one to three digits, other than a lone zero, then a comma and exactly three digits, with or without a sign or a unit. If any X or Y has a decimal point, even in a row that's damaged or commented out, a row with a doubtful position is listed and not drawn. Otherwise a comma is decimal if the file is separated by semicolons or has other decimal commas, so 1,250 mils can still be read as 1.25 where no position has a point. A point is always decimal, so 1.250 is never 1250. A sign makes no difference to any of this.

**Damaged rows.** A row with a blank rotation or side, or the wrong number of cells, is listed and not repaired. Spare separators are allowed, but a row that's longer than the others is listed if its cells may have slipped. A slip that leaves a row the usual length is only noticed if a cell then can't be read. Protel's rows end in a free comment, and are trusted, so a blank rotation before the comment "100" reads as 100°.

**Joined files.** Two files may be pasted as one. The rows under another line of headings are drawn only if each column that's read has the same heading there, or one that the page knows to mean the same. Otherwise they're listed, and the reason names that line. So they are if a likelier heading for that column is elsewhere on the line, as Designator is for Name. The headings to match are those that the columns are read by, which are a later file's if they name more columns than the first's. A line is recognized as headings if it has three that the page knows, no number or side, and a cell for each column that the file's own headings name. Between spaces, half of its words have to be known. A line with a name such as U1 in the name's column is a damaged row, unless a known heading has moved. **Headings that are too strange to be recognized are listed as a damaged row, and the rows under them are read by the wrong columns if they can be.**

**Stated units.** A row's stated unit is the one after its numbers, or else the latest mention above it. Rows that state different units are never drawn together. The first row's unit stays, the others are listed, and the one that stays is what “The file mentions”. But where only the units after numbers disagree, the usual one stays. That's the most common among the rows down to the first that goes by a mention, or the first of a tie. It gives way to the first row's if such a row disagrees with it, or if rows are under mentions that differ. A row that's commented out or has no position has no say. **A file that states no unit is read in the other's, with no warning.** But if no row goes by a mention, and at least as many have a plain X as have the usual unit after it, those that have a unit are listed as strays, unless a note gives it too.

**Mentions of a unit.** A line mentions a unit if it has “Unit” or `单位`, then a colon or an equals sign, and then the unit, as in `## Unit = mm, Angle = deg.`, `Units used: in inches` and `单位：毫米`. The colon may be the Chinese one. The mention or its unit may be in quotes or brackets, and may come before a full stop or spare separators. A unit in the heading of X, or else of Y, is a mention too, as in `X (mm)`. The words are mm, millimeters, millimetres, 毫米, in, inch, inches, 英寸, mil, mils and thou, in any case. Nothing else counts, such as `All in inches`, `Unit: 0.001 inch`, or a mention on a line that has three cells that are numbers or sides.

**Rows and notes.** A note is a line of headings, a line above the first of those, a comment that starts with `#`, or a line of empty cells. But a line is a row, wherever it stands and however it starts, if any separator gives it three cells that are numbers or sides. So is a preamble or a comment that has a cell for every column, with three filled in, unless the file is separated by spaces. In doubt it's a row. One that's too damaged to pass either test, such as `U1 SOT-23 ? ? 0 top` above the headings, is a note and isn't counted among the rows, so read the notes that the report quotes. A row behind a `#` is listed as commented out, and isn't drawn. A spreadsheet's error, such as `#REF!`, doesn't start a comment.

**Sizes.** The standard ones are nominal bodies with their leads, turned as KiCad turns them, whichever tool wrote the file. They haven't been checked against datasheets, and a bare code such as 0603 is taken as imperial. Names that come in several sizes, such as SOIC-8 and QFN-32, have no standard size. A part with no size is a cross, and isn't checked for collisions.

**Customers.** A package is looked up in the chosen customer's table, then in your own, then in the standard one, and the first line for that name decides, even if it gives no size. Editing, swapping, resetting, importing and exporting act on the chosen customer's table, or on your own if none is chosen. Adding a customer chooses them, and Delete is for the chosen one. Each tab has its own choice. Opening a file or a sample, reloading, or deleting that customer in any tab leaves none chosen, but a file that's refused changes nothing. Your own table has about 5 MB of the browser's storage, and the customers' have as much as it allows. If a change can't be saved, the page says so, and it lasts only until a reload.

**Same as.** A line may link its package to another in place of lengths, as it is or with X and Y swapped. The other name is looked up in the same order, so a link in your own table can lead to the chosen customer's line. Links that loop, or end at a package with no size, give no size, and show neither length. Typing a length over a link or over another table's size makes a plain line that keeps the other length shown. Swap on another table's link copies the link, switched. The search offers the first 50 matches, with an exact one first, and never the package itself.

**Importing and exporting.** A file of sizes is separated by commas, and its first line that isn't blank is `Package,Along X,Along Y,Same as,Swapped`. It has a placement file's encodings and limits, and is taken whole or not at all. Spaces around a cell are ignored, and so is the case of the headings and of `yes`. A length has a decimal point, and never a comma. A line that's only a name still needs its five cells, and `,,,,` is a line with a blank name. A link may name a package that no table has yet. A line that replaces another brings its own spelling of the name. A table has no limit of its own, so several imports can make one that's too large for a file. It's still exported in full, and the page says to split it before importing. The export puts `'` before a name that a spreadsheet would run as a formula, and importing takes it off again. A spreadsheet that saves the file may turn 0603 into 603, which is another name.

**Whose size.** The table always says whose line decides. With no customer chosen, the report words a line that isn't a link as it always has: "no size" doesn't say whose line that is, and a line of yours that only repeats the standard one is "standard".

**Units.** If at least one row is placed, with an outline or a cross, and every placed row has the same unit after both its X and its Y, that unit is the inferred one. It still has to be confirmed. The verdict names any unit with fewer points against it, and then says to ask the customer. A unit in a heading, in a note or after only some numbers is mere evidence, so a small board with real collisions can still be drawn in larger units, where they vanish.

**Points.** Each unit gets points against it for overlaps, an odd board size, an odd share of the board covered, and disagreeing with a unit that the file mentions. The parts are weighed with the flip and rotations that you've chosen. Unless a unit is written throughout, the fewest points win, a tie goes to the smaller board, and the page says when the result is narrow, tied or poor. The thresholds, in unit_evidence.stet, are rules of thumb.

**Mirroring.** The underside is tried with X or Y negated, and flipped about the middle of the top side's parts. A flip is pointed out if it brings clearly more parts into the top's area, or clearly more capacitors (C1) under chips (U1, IC1). It also has to leave nine tenths of the underside in that area, so one that brings in 4 parts of 5 is named, but the summary says "Doesn't line up" and not "Looks mirrored". The area has a margin, and grows if the underside spans more. No flip is applied until you choose it. A flip moves only positions, since exporters differ, and rotations have their own checkbox.

**Crosses.** A cross, its name and the area that takes its clicks keep their size on the screen at any zoom. A board of over 500 parts is too slow to draw again at every step, so during a pinch or small turns of the wheel, its crosses catch up whenever the zoom pauses or has changed threefold. A step that doubles or halves the zoom, as the buttons do, resizes them at once.

**The mark.** The white edge of an outline shows its rotation. It isn't pin 1, which a placement file doesn't give. It's the left edge at 0° as seen from above, or from below for an underside part once **Underside rotations are as seen from below** is ticked. After **Turn over**, that part then looks as a top part of the same rotation does from above. Turning the board never moves the mark to the part's other end.

**Collisions.** An outline is a rectangle centered on the file's position, and turned counterclockwise. Outlines collide if they cross by more than a micron, so touching is allowed and clearance isn't checked. Up to 200 pairs are listed. If switching the rotations checkbox would change which parts collide, in the unit and flip in use, the page and the report say how many would start and how many would stop. They say nothing if the same parts would collide in other pairs. Switching it also weighs the units again, so until they're confirmed it can change the inferred unit, and the collisions with it. The page doesn't warn of that beforehand.

**Saved positions.** The file is UTF-8 with a byte-order mark, under the headings `Ref,Package,X (mm),Y (mm),Rot,Side`. Each placed row has one line, in the file's order, even if it's a cross, collides or repeats a name. X and Y are its center, by the unit and flip in use. Rot is the row's own number, whatever the rotations checkbox says. All three are rounded to four decimals, and zero has no minus sign. The page says how many rows were left out, which counts those that are commented out, and no notes. With no placed row, the button is disabled. Positions can be saved before the units are confirmed, but then the file's name and the page both say that they're inferred. Both also say if the underside “Looks mirrored” or “Doesn't line up” while no flip is chosen, and that it's approximate with Flipped in X or Y, which are about the middle of the top side's parts. Saving is never refused for that. X negated and Y negated get no warning, even if they don't line the underside up. A machine needs the row's own Ref and Package, so no `'` is put before one that a spreadsheet would run as a formula. The saved file is no safer to open in a spreadsheet than the customer's. A Ref that starts with `#` is quoted, so that its line isn't a comment.

**What can still be saved wrongly, with no warning.** Besides the limits above on commas, damaged rows, notes and joined files:

- A file in centimeters, or in hundredths of a millimeter, is taken for one of the three units, even if it says what it's in. If no part has a size, a unit can “fit far better” on the board's length alone.
- A file with only an underside can't be flipped, and isn't said to be mirrored. “Looks mirrored” can rest on one part, or suggest the wrong axis.
- The middle of the top side's parts moves if one of their rows isn't placed, and a flipped underside moves twice as far.
- A file with no headings that's pasted above one with headings is read by those.
- The brackets in a heading don't choose or convert a column. So `X (pad 1)` can be taken for the center, `Rotation (rad)` is read as degrees, and `X (mm),Y (mil)` as one unit.
- The wrong column can be saved as Ref, such as Part in place of Location.
- Between spaces, a blank cell in a row that ends in a comment shifts the cells after it.
- A name is saved garbled if the encoding was guessed wrongly, as it is for some Latin-1, and for UTF-8 with one bad byte.
- A commented-out row is saved if a joined file's byte-order mark comes just before its `#`.

**Opening saved positions.** In millimeters, with no flip and the checkbox as it was, they draw the same board, but for rounding. Opening a file clears the checkbox and the customer, so choose those again. The usual limits apply, and a saved file can pass them, since it may gain headings and longer numbers. It's still saved in full, and the page says if it's over 2 MB or 20,000 lines, or has a position beyond 1,000,000,000 mm, which is the largest number that's read.

## Stet's parts

It uses the look, data_table, zoomable, code_view, uploads, icons, dialog, toasts, tabs, menus, tooltips and combobox. These were left out:

- data_table's grid, since plain fields show at a glance which sizes are waiting to be filled in.
- panes, since the two halves have to become one scrolling column on a phone.
- shortcuts, since the drawing has its own keys.

The units and flips are radio cards and not tables, since each is a choice with a picture.
