# Reviews

## 2027-01-09, of c5fcedc

I drove the built page in Chromium, and found four bugs. None is in the counts, p, q or folding. "The
small files" are those in site/src/own/small_files.tests, and rules are numbered as in README.md.

### What I tried

- 240 selections, by boxes and by lists, on 40 generated pairs of files, with and without the depth
  correction. All 10,158 tests, the leads and the downloaded levels agreed with a separate model that
  works out p in exact fractions.
- 880 random steps that mix boxes, lists, files, links, Undo and Redo. Nothing panicked, and each
  change that I undid and redid came back.
- About 30 odd or damaged files, a file mended after it was chosen, shared names, and names such as
  `NAD+ & co #1` through a link and a reload. Experiments 1, 36 and 9999, downloaded and opened again.
- Files at the limits: about 5 s to open, 0.7 s for a box, and 2 to 4 s to paste and use 40,000 entries.

### Bugs, worst first

1. **At the invented twelve times, "Select genes that respond like this" selects genes that don't.**
   - Input: a genes file headed with those twelve times. Twenty genes have 100 reads throughout. S is
     the same but for 3,200 on days 6 and 8, and O but for 3 on those days. Pin S, and click the button.
   - Right: S alone. It rises 32-fold, while twenty are flat and O falls. With `day 0` renamed `d0`,
     the same reads do give S alone.
   - The page selects all 22, with no warning.
   - It shows in invented data too. On `?experiment=1&boxes=&gene=Dr3g1011`, the button selects 2,960
     of 4,625 genes. That gene's peak is −2.81 at +1 d, where CAD9, which is selected, has +1.80.
2. **When no function is tested, the page says that nothing is more common than chance.**
   - Input: the small functions file, and 1,000 genes with the small genes file's heading. 450 are
     labeled `dehydrins` and have reads `100,100,800,800,100`. The rest are labeled `growth`, with 100
     throughout. Open them at `?experiment=own&boxes=1.1.200.400.through`, or paste the 450 as a list.
   - Right: say that no function has 5 to 400 active genes, so nothing was tested. All 450 selected
     genes are dehydrins, where chance gives 202.5. A few broad categories on a whole genome get here.
   - Under "0 of 0 tested", it says "Nothing here is more common than chance could explain. Try a box
     away from the flat middle", or with the list, "Nothing in this list is more common than chance
     could explain." No box or list could give a lead.
3. **The address can carry a gene's measured levels, though the page says that it doesn't.**
   - Input: open the small files, pin G1, click "Select genes that respond like this", and reload.
   - Right: "How it works" says of her files that "the address has no more of them than the function
     that you follow and the gene that you pin", and rule 22 names only those two. So either the
     levels stay out, or she's told before she shares a link to unpublished work.
   - The host was sent `?experiment=own&boxes=1.1.210.380.inside_2.2.-80.80.inside&gene=G1`. Each box's
     middle is G1's level: 2.95 and 0, for a true 2.99 and 0.00. With 24 times, all 23 are there.
4. **A quote that isn't closed is blamed on a later, good line.**
   - Input: in the small genes file, write G3's name as `"DHN3` (line 4), and G9's as `"ABC9"` (line 10).
   - Right: line 4, since rule 17 gives the first fault's line and value. It does say line 4 when no
     later cell is quoted.
   - It says that line 10, `G9,"ABC9",7B,…`, "can't be read, since there's text after a cell's closing
     quote". Nothing is wrong on that line, and line 4 isn't mentioned.

### For the owner to decide

Each of these follows a rule or falls in a gap that README.md names, but could hurt. I saw each with
the small files, changed as it says.

- **Should a name with a semicolon work in a list (rule 23)?** Plant genes often have one. Name G1 to
  G6 `PIP2;1` to `PIP2;6`, and G7 `PIP2`. Pasting the six selects only G7, which she didn't list, and
  reports "1" to "6" as unknown.
- **Should the page say when an entry matches several genes (rules 23 and 26)?** Give G7 the name `G1`,
  and G8 the locus `g2`. A box selects G1 to G6, with q = 2.3e-5. Their six loci as a list select 8
  genes, with q = 6.4e-4, and the page says "Every entry was used."
- **Should a cell that runs over several lines be refused (rule 17)?** Put a lone `"`, as for "ditto",
  as the names of G3 and G6. That's valid CSV, so it opens with 19 genes and no warning. G4 to G6
  vanish into G3's name, and the lead is lost. A tab-separated file also opens with 19.
- **Should a link notice that the files have other times (rule 20)?** Head the columns
  `wet,wet,+1 d,+1 d,dry`. A link's box on "dry" is then put on "+1 d", with no warning.
- **Should depth need more than a few genes (rule 16)?** Give 20 genes `100,100,100,100,0`, as if the
  last sample had failed, and one `100,100,800,800,100`. Depth then comes from that one. It's shown as
  flat, and the 20 as falling to −2.96 when dry. Nothing says how few genes were used.
- **Which spaces around a cell are dropped (rule 13)?** A no-break space isn't. One after the second
  `dry` heading splits the replicates into two times that both read "dry". And a plain space beside a
  quoted cell, as in `500, "dehydrins; drying"`, is refused as a stray quote.

## 2027-01-09, a second review, of 7b88819

I looked where the review above didn't: at what's drawn, and at the tables, the search and long names.
I found two more bugs, and neither is in the counts, p or q. The code hasn't changed, so the four above
are still open. I used the built page in Chromium, at 1440 × 900 unless I say otherwise.

### What I tried

- 120 random drags and key presses on boxes. After each, the count and every selected bar of the strip
  agreed with a separate model of the boxes in the address.
- Sorting both tables, searching the genes, shrinking a table that's scrolled to its end, and the tree.
- Leaving the page and coming Back, Undo under a dialog, dropping files, opening them twice, and giving
  a link the wrong files before the right ones.
- Files with no positions, huge positions, shared names, UTF-16 or CR line ends. Long function names,
  also at a phone's width.
- 40,000 genes with ten labels each, under 5,000 functions, with about 2,500 leads. They opened in under
  4 s, and each tab, sort, search and download took under a second.

### Bugs, worst first

1. **When the followed function has many children, the heat map's colors are on the wrong genes' rows.**
   - Input: the small files, with 100 more rows in the functions file, from
     `regulation of the response to drying 1,drying` to `regulation of the response to drying 100,drying`.
     Open them at `?experiment=own&boxes=&function=drying`, and click the heat map's one blue row.
   - Right: that pins G22, the only gene that falls, as it does without the added rows. The purple bar
     runs beside just the six orange rows, G1 to G6 (rule 7).
   - It pins G10, which is flat, and a click on the last orange row pins G3. The purple bar is twice as
     long as the orange block, so half of the function's genes seem not to respond, though all do. The
     map is 2,057 pixels tall, and all 21 rows are painted in the top 1,000. There's no warning.
   - With names of that length, it begins at about 50 children, and grows with each one.
2. **Long function names cover a lead's figures, and run off the page.**
   - Input: in the small files, rename `dehydrins` to `GOBP_RESPONSE_TO_WATER_DEPRIVATION`, as gene sets
     are often named, and `protection` to
     `positive regulation of transcription from RNA polymerase II promoter in response to stress`. Open
     them at `?experiment=own&boxes=1.1.200.400.through`.
   - Right: the lead's "6 of 6" and "3.5×" can be read, and names stay inside their cards. No rule limits
     a name's length.
   - The lead's name is printed on top of both figures, and neither can be read. Under "Part of", the
     second name leaves its card and is cut off at the window's edge, and the page doesn't scroll
     sideways. A long label does the same under "Labeled" on a gene's card.

### For the owner to decide

- **Should "respond like this" warn of a gene that's past ±6 (rules 3 and 18)?** Take the small genes
  file's heading, 20 flat genes, A with `10,10,50000,50000,10` and B with `10,10,450,450,10`. A's button
  selects B too, though the table gives their peaks as +12.2 and +5.4, about a hundredfold apart.
- **Should the search find part of a named gene's locus?** Give G5 the locus `LOC_Os11g26790` and a
  name, and G15 the locus `LOC_Os11g26780` and none. `Os11g26780` finds its gene, but `Os11g26790` gets
  "Nothing has that name", so she may think that it wasn't measured.
- **Should the search tell apart genes that share a name?** Name G1 to G12 `LEA`. It offers eight rows
  that all read "LEA gene", with no locus, and no sign that there are four more.
- **Should the downloads be made safe for Excel?** They have no byte-order mark, and write names such as
  `SEP3` and `OCT1` as they are. `stet doc csv.Writer.for_people` says that Excel then garbles letters
  such as the β in a label, and reads such names as dates. I saw the bytes, but had no Excel to try.
- **Should a genes file with no last line end get a warning (rule 17)?** Cut the small one off two
  characters before the end of G12's row. That's valid CSV, so it opens with 12 genes. G12, which is
  flat, then heads the table with a peak of −5.5.
