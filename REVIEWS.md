# Reviews

Since these were written, every bug has been fixed but the first review's third, and saving now warns of the underside that its questions 2 and 3 ask about. The other findings stand.

## 2027-01-08, of 40db95e

I tried the built page in Chromium. Below, a slash separates lines, and H stands for `Ref,Package,X,Y,Rot,Side`.

- 45 random boards of 40 parts, in every unit, flip and separator, against a separate model. The collisions, the checkbox's warning, the number of repeated names and the saved positions all agreed, and each saved file opened with the same collisions and saved the same again.
- About 40 odd files: joined, cut short, with stray quotes, byte-order marks, odd numbers, names such as `__proto__`, and the gaps that README.md names.
- Sizes typed in English and German, a size left half typed, links that loop, odd customers' names across a reload, two tabs on one customer, deleting that customer, and refused and repeated imports. Nothing that was saved was lost.
- Three files of 20,000 lines, and a panel with 2,400 repeated names. Each opened in under 4 seconds, and saved in under 1.

### Bugs

**1. Joined files in different units are drawn and saved in one, if one of them writes its unit after its numbers.**

- Input: H / `R1,0603,10mm,5mm,0,top` / `R2,0603,50mm,25mm,0,top` / `# Unit = inches` / H / `C1,0603,1,0.5,0,bottom`. Confirm millimeters, and save positions.
- Right: C1 is listed and not drawn, and saving says that a row was left out. README.md says that rows "under a mention of another unit are listed and not drawn", and they are if the first file says `# Unit = mm` above plain numbers. C1 is really at 25.4, 12.7 mm.
- Seen: C1 is saved as `C1,0603,1.0000,0.5000,0.0000,bottom`, with no warning. The page says "Millimeters fit far better than the others", "The file mentions millimeters" and "Rows not drawn 0". Its only hint is that the underside "Doesn't line up", which it puts down to different origins.
- The same happens with the inch file first, and with the other unit in headings such as `X (in)` or `X (mil)`.

**2. So are joined files whose mention of a unit ends in semicolons, or is in quotes,** as a spreadsheet may save it.

- Input: `Units used: mm;;;;;` / `Ref;Package;X;Y;Rot;Side` / `R1;0603;10;5;0;top` / `R2;0603;50;25;0;top` / `Units used: inches;;;;;` / the headings again / `C1;0603;0.5;0.25;0;bottom` / `C2;0603;1.5;0.75;0;bottom`. Confirm millimeters, and save positions.
- Right: C1 and C2 are listed and not drawn, by the same rule. They are when this file has commas or tabs in place of its semicolons.
- Seen: they're drawn in millimeters, said to collide though they're an inch apart, and saved at 0.5, 0.25 and 1.5, 0.75. The one row that's said to be left out is the line `Units used: inches`. The same happens with `"Units used: mm"` and `"Units used: inches"` in a file with commas.

**3. A commented-out row is drawn and saved if a byte-order mark comes before its `#`, below line 1.** This is rare, since it has to be the first line of a second, joined file.

- Input: H / `R1,0603,10,5,0,top` / H / `R2,0603,30,5,0,bottom` / `#R3,0603,40,5,0,bottom`, with U+FEFF before each H and before the `#`.
- Right: R3 is listed as commented out, as README.md says, and as it is on line 1.
- Seen: it's saved as `"#R3",0603,40.0000,5.0000,0.0000,bottom`, and no row is said to be left out.

### For the owner to decide

These may be deliberate, and README.md names most of them. But each can now reach a placement machine through Save positions. I saw each one.

1. **Should a file with only an underside be flippable?** H / `C1,0603,-10,5,0,bottom` / `C2,0603,-30,25,0,bottom` is offered no flip, so a side that was exported by itself with X negated is saved at -10 and -30, with no warning. The only way round is to paste it with the top's file.
2. **Should saving warn of a mirrored underside?** With "Looks mirrored" showing and no flip chosen, the positions are saved as written, and saving says nothing.
3. **Is the middle of the top's parts good enough for a machine?** Flipped in X or Y is off by twice that middle's distance from the board's. It also moves if a row is damaged. With top parts at X = 10, 30 and 50, an underside part at 15 belongs at 45. If the part at 50 has `?` for its rotation, it's saved at 25, and saving says only that 1 row was left out.
4. **Should a joined file that says nothing be read by the other's words?** Plain millimeters above a file with `# Unit = inches` are all drawn in one unit. And `R1,0603,10,5,90,top`, above a file headed `Ref,Package,Rot,X,Y,Side`, is saved at X 5, Y 90 and 10°, with no caution about the columns.
5. **Should a possible mark of thousands be refused more often?** Between semicolons, `1,250` beside `850` is saved as 1.25. So is `1.250` beside `850,5`, even when another row has `1.250,5`.
6. **Should the brackets in a heading count?** Given `X (pad 1),Y (pad 1),X (center),Y (center)`, the pad's position is saved as the center. 1.5708 under `Rotation (rad)` is taken as degrees, and `X (mm),Y (mil)` are both read in one unit. None gets a caution.
7. **Should a Protel row with no rotation be trusted?** One that ends `T  100`, where 100 is its comment, is saved at 100°.
8. **Should a badly damaged row count as left out?** `U1 SOT-23 ? ? 0 top` above the headings is a note, so U1 is missing from the saved file and saving says nothing.
9. **Should the page say which encoding it guessed?** The Latin-1 package `Gehäuse_0603` is saved as `Geh鋟se_0603`, which a machine won't match.
10. **Should a formula be saved as it is?** The Ref `=1+1` is, so a customer's formula would run if the saved file were opened in a spreadsheet.

## 2027-01-08, of fe4597a

I tried the built page in Chromium, mostly where the review above didn't. The code is the same, so its bugs and questions stand. H and the slashes mean what they do there.

- The drawing: 36 random boards at three window sizes, with flips, the checkbox and Turn over. Every outline and mark agreed with a separate model, and pressing a collision always brought it into view.
- The verdicts: 300 generated boards with a known unit and flip. The unit was right for 262. Of the other 38, the page voiced its doubt for 35, and 3 tiny or nearly empty boards were said to "fit far better". No mirrored board was said to line up.
- Storage: two tabs on your own table, filling it past 5 MB, and reloading or closing the browser just after an edit. Nothing was lost without a warning.
- Made-up files in the styles of Altium, KiCad, EasyEDA and Protel. Dropping, pasting, opening a changed file again, choosing other columns, and searching and sorting Rows. About 1,400 odd names came back the same from saved positions and from an export.
- Eight of the largest files, such as 19,999 crosses, 19,999 parts on one spot and 1.8 MB on one line. No step took over 5 seconds.

### Bugs

**1. Joined files in different units are drawn and saved in one, if they state their units in Chinese.** It's the harm of bugs 1 and 2 above, from other input.

- Input: `# 单位：毫米` / `位号,封装,X坐标,Y坐标,角度,层` / `R1,0603,10,5,0,top` / `R2,0603,50,25,0,top` / `# 单位：英寸` / the headings again / `C1,0603,0.5,0.25,0,bottom` / `C2,0603,1.5,0.75,0,bottom`. Confirm millimeters, and save positions.
- Right: C1 and C2 are listed and not drawn, since README.md says that of rows "under a mention of another unit". They are with `# Unit: 毫米` and `# Unit: 英寸`.
- Seen: they're said to collide, though they're an inch apart, and are saved at 0.5, 0.25 and 1.5, 0.75 mm. The page says "Millimeters fit far better than the others" and "Rows not drawn 0", and saving gives no warning.
- The same happens under H with `# Unit：mm` and `# Unit：inch`, whose colon is the Chinese one, with `# Units: mm.` and `# Units: inches.`, and with `# (Unit: mm)` and `# (Unit: inch)`.

**2. A joined file's rows are read in the wrong order, if the page doesn't know the headings that moved.**

- Input: H / `R1,0603,10,5,0,top` / `R2,0603,50,25,0,top` / `Ref,Package,Theta,X Coord,Y Coord,Side` / `C1,0603,90,15,5,bottom`. Confirm millimeters, and save positions.
- Right: C1 is listed and not drawn, since README.md says that of "rows under headings in another order". It's really at 15, 5 and 90°.
- Seen: it's saved as `C1,0603,90.0000,15.0000,5.0000,bottom`, with no caution about the columns. Saving says that 1 row was left out, but that's the second line of headings.

**3. A cross hides the collision that you zoom in on, and takes the clicks meant for other parts.**

- Input: H / `R1,0603,0,0,0,top` / `R2,0603,300,200,0,top` / `C1,0402,150,100,0,top` / `C2,0402,150.5,100,0,top` / `TP1,TestPoint,153,100,0,top`. Choose and confirm millimeters, and press "C1 and C2" under Collisions.
- Right: C1 and C2 are seen colliding, as README.md's "Press a collision or a repeated name to zoom in on it" promises. TP1 is 2.5 mm from the nearer one.
- Seen: neither can be seen at all. TP1's cross is drawn over 8 mm wide, with solid arms over 1 mm thick, and covers both. Zooming further enlarges it with them, and clicking either part's center picks TP1.
- It happens on ordinary boards too. On one of 100 × 80 mm, with 18 parts of an unknown package in rows 2 mm apart and at a pitch of 1.2 mm, the crosses and their names merge into a block that can't be read when zoomed in. Clicking a cross's center picked another part for 17 of the 18.

### For the owner to decide

I saw each of these.

1. **Should the page warn of a unit that's none of its three?** `# Unit = cm` / `Ref,Package,X (cm),Y (cm),Rot,Side` / `U1,LQFP-48,0,0,0,top` / `U2,LQFP-48,2,1.5,0,top` gives "Inches fit far better than the others", and the verdict doesn't mention centimeters. Confirmed, U2 is saved at 50.8, 38.1 and not 20, 15. `# Unit = 0.01 mm` passes for mils in the same way, and a file in centimeters that's joined to one in millimeters is read as millimeters.
2. **Should a unit "fit far better" when no part has a size?** A strip of 60 `LED2835`, 20 mm apart, gives "Mils fit far better than the others" on the board's length alone, and is drawn 30 mm long. A new customer's files are the likeliest to have no sizes.
3. **Should a doubtful heading for the name get a caution?** Under `Item,Part,Location,Package,X,Y,Rot,Side`, the part number is taken for the name and saved as Ref, though R1 is under Location. Under `Name,Designators,Footprint,X,Y,Rot,Side`, the value `10k` is.
4. **Should a slip that keeps a row's length be caught where it can be?** README.md names this gap. Between spaces, under `Designator Layer Footprint X Y Rotation Comment`, the row `R2 top 30 25 90 100` has a blank footprint. It's a cell short, but is saved as the package "30" at 25, 90 and 100°.
5. **Should one part be enough for "Looks mirrored"?** It is in H / `R1,0603,-20,-10,0,top` / `R2,0603,10,10,0,top` / `C1,0603,18,0,0,bottom`, where C1 only lies 8 mm beyond the top's parts. Of the 87 mirrored boards that got this verdict, 4 were given a flip about the wrong axis.
6. **Should the 200 listed collisions be the deepest?** They're sorted deepest first, but aren't chosen that way. With 201 pairs that cross by 0.01 mm, and two LQFP-48s almost on top of each other to their right, the report names neither chip. It does say that the list is cut short.
7. **Should one bad byte spoil a whole file?** A UTF-8 file with Chinese headings and sides, cut short inside its last character, is read as Latin-1. No row is placed, and each is said to have a side such as "é¡¶å±".
8. **Should dropping a file of sizes on Import import it?** It's opened as a placement file, in place of the one that was open.
9. **Should pressing a collision zoom further on a narrow board?** On one of 10 × 600 mm, a 1206 can be left 3 to 9 pixels wide.
