# Reviews

## 2027-01-08, of 40db95e

I tried the built page in Chromium. Below, a slash separates lines, and H stands for `Ref,Package,X,Y,Rot,Side`.

- 45 random boards of 40 parts, in every unit, flip and separator, against a separate model. The collisions, the checkbox's warning, the number of repeated names and the saved positions all agreed, and each saved file opened with the same collisions and saved the same again.
- About 40 odd files: joined, cut short, with stray quotes, byte-order marks, odd numbers, names such as `__proto__`, and the gaps that README.md names.
- Sizes typed in English and German, a size left half typed, links that loop, odd customers' names across a reload, two tabs on one customer, deleting that customer, and refused and repeated imports. Nothing that was saved was lost.
- Three files of 20,000 lines, and a panel with 2,400 repeated names. Each opened in under 4 seconds, and saved in under 1.

### Bugs

**1. Joined files in different units are drawn and saved in one, if one of them writes its unit after its numbers.**

- Input: H / `R1,0603,10mm,5mm,0,top` / `R2,0603,50mm,25mm,0,top` / `# Unit = inches` / H / `C1,0603,1,0.5,0,bottom`. Confirm millimeters, and save positions.
- Right: C1 is listed and not drawn, and saving says that a row was left out. README.md says that rows "under a mention of another unit are listed and not drawn", and they are if the first file says `# Unit = mm` above plain numbers. C1 is really at 25.4, 12.7 mm.
- Seen: C1 is saved as `C1,0603,1.0000,0.5000,0.0000,bottom`, with no warning. The page says "Millimeters fit far better than the others", "The file mentions millimeters" and "Rows not drawn 0". Its only hint is that the underside "Doesn't line up", which it puts down to different origins.
- The same happens with the inch file first, and with the other unit in headings such as `X (in)` or `X (mil)`.

**2. So are joined files whose mention of a unit ends in semicolons, or is in quotes,** as a spreadsheet may save it.

- Input: `Units used: mm;;;;;` / `Ref;Package;X;Y;Rot;Side` / `R1;0603;10;5;0;top` / `R2;0603;50;25;0;top` / `Units used: inches;;;;;` / the headings again / `C1;0603;0.5;0.25;0;bottom` / `C2;0603;1.5;0.75;0;bottom`. Confirm millimeters, and save positions.
- Right: C1 and C2 are listed and not drawn, by the same rule. They are when this file has commas or tabs in place of its semicolons.
- Seen: they're drawn in millimeters, said to collide though they're an inch apart, and saved at 0.5, 0.25 and 1.5, 0.75. The one row that's said to be left out is the line `Units used: inches`. The same happens with `"Units used: mm"` and `"Units used: inches"` in a file with commas.

**3. A commented-out row is drawn and saved if a byte-order mark comes before its `#`, below line 1.** This is rare, since it has to be the first line of a second, joined file.

- Input: H / `R1,0603,10,5,0,top` / H / `R2,0603,30,5,0,bottom` / `#R3,0603,40,5,0,bottom`, with U+FEFF before each H and before the `#`.
- Right: R3 is listed as commented out, as README.md says, and as it is on line 1.
- Seen: it's saved as `"#R3",0603,40.0000,5.0000,0.0000,bottom`, and no row is said to be left out.

### For the owner to decide

These may be deliberate, and README.md names most of them. But each can now reach a placement machine through Save positions. I saw each one.

1. **Should a file with only an underside be flippable?** H / `C1,0603,-10,5,0,bottom` / `C2,0603,-30,25,0,bottom` is offered no flip, so a side that was exported by itself with X negated is saved at -10 and -30, with no warning. The only way round is to paste it with the top's file.
2. **Should saving warn of a mirrored underside?** With "Looks mirrored" showing and no flip chosen, the positions are saved as written, and saving says nothing.
3. **Is the middle of the top's parts good enough for a machine?** Flipped in X or Y is off by twice that middle's distance from the board's. It also moves if a row is damaged. With top parts at X = 10, 30 and 50, an underside part at 15 belongs at 45. If the part at 50 has `?` for its rotation, it's saved at 25, and saving says only that 1 row was left out.
4. **Should a joined file that says nothing be read by the other's words?** Plain millimeters above a file with `# Unit = inches` are all drawn in one unit. And `R1,0603,10,5,90,top`, above a file headed `Ref,Package,Rot,X,Y,Side`, is saved at X 5, Y 90 and 10°, with no caution about the columns.
5. **Should a possible mark of thousands be refused more often?** Between semicolons, `1,250` beside `850` is saved as 1.25. So is `1.250` beside `850,5`, even when another row has `1.250,5`.
6. **Should the brackets in a heading count?** Given `X (pad 1),Y (pad 1),X (center),Y (center)`, the pad's position is saved as the center. 1.5708 under `Rotation (rad)` is taken as degrees, and `X (mm),Y (mil)` are both read in one unit. None gets a caution.
7. **Should a Protel row with no rotation be trusted?** One that ends `T  100`, where 100 is its comment, is saved at 100°.
8. **Should a badly damaged row count as left out?** `U1 SOT-23 ? ? 0 top` above the headings is a note, so U1 is missing from the saved file and saving says nothing.
9. **Should the page say which encoding it guessed?** The Latin-1 package `Gehäuse_0603` is saved as `Geh鋟se_0603`, which a machine won't match.
10. **Should a formula be saved as it is?** The Ref `=1+1` is, so a customer's formula would run if the saved file were opened in a spreadsheet.
