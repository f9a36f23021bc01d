# Ratings Desk

Ratings Desk is for the designer who has to rate hundreds of players for a sports game. You paste season tables from different leagues, and it turns them into ratings that can be compared, explains each one, and lists the largest changes from last year.

It's a web page with no server, and it keeps your work in the browser. It's written in Stet, whose pages are experimental, and it has only been tried in Chromium.

    stet run --watch    # serves it at http://127.0.0.1:8080
    stet release        # writes the site to site/dist

## Rating a season

The page opens on an invented season of 231 footballers in three leagues. This example rates a small one of your own.

1. Choose **Project, Start empty**, and then Replace.
2. Click **Paste a table**, type `Top` for its League, paste these lines, check the preview, and click Save. Do that for each league that you have.

       Player,Club,Min,Goals
       Ada,Ash,1800,12
       Ada,Elm,900,6
       Ada,TOT,2700,18
       Bo,Ash,900,3
       Cy,Elm,90,0
       Di,Elm,1800,2

   The ratings are Ada 78, Cy 71, Bo 65 and Di 58. Ada has 2,700 minutes, since her total isn't added to her club rows. Cy is second without a goal, because 90 minutes say little, and he's pulled toward the average.
3. Switch off **Pull to average**, and Cy falls to 58. Switch it on again. You would now tune the steps, the Weights, the scale and the spread, but the example leaves them alone.
4. On the Tables screen, click Edit under **Last year**, paste these lines, and save them.

       Player,Rating
       Ada,70
       Bo,60
       Cy,88
       Eve,81

5. Switch on **Lean on last year**. The Ratings screen now has Cy 86, Eve 81, Ada 76, Bo 63 and Di 58. Eve didn't play, so she keeps last year's rating.
6. On the Changes screen, set **Most a rating may move** to 5. Ada is held at 75.
7. On the Ratings screen, click Di to see her workings. Type 62 under **Set by hand**, click Override, and close her sheet.
8. Choose **Export, Report**. It lists Ada's +5, Bo's +3 and Cy's −2, and everyone's workings. The ratings and the changes can also be exported as spreadsheets.

Next year, **Project, Start next season** makes these ratings last year's, and clears the tables.

## What's proved, and what's only tested

The proofs cover the way from the players' rows to the list of ratings, with all its rounding, for any steps in any order and any weights, spread and limit. They're about runs that finish, and don't rule out a panic. A rule can be proved and still fail on a table that's misread, as some under [Limits](#limits) are.

The names in brackets lead to the claims, which are in site/src/rules and its proofs/ folder.

**A better statistic, or a better rating last year, never earns a lower rating.** These take "better" from the Weights screen, and they would also allow everyone to get the same rating.

- If one player's figures or his rating last year improve, and everyone is rated again, his rating doesn't fall (`better_rows_never_lower`).
- Of two players at one position, with the same minutes in equally strong leagues, one who's no worse at anything has no lower season rating (`better_player_is_never_lower`). Nor is his calculated rating lower, if his rating last year is no lower or neither had one (`leaning_keeps_order`).
- A better rating in last year's list is never a lower one on this year's scale (`rescaled_keeps_order`).

**Ratings are whole numbers within the chosen scale.** Each player who was read, and each who's kept, is rated just once (`are_all_rated_once`). His rating is on the scale, and is the override that's found for him, as near as the scale allows, or else his calculated rating (`has_his_own_rating`).

**Positions are ranked apart.** A season rating comes from the figures of this season's players at that position, and nobody else's (`is_graded_at_his_position`).

**A row that's known to be a total is never counted on top of club rows.** If a player has club rows, just those give his minutes (`Stints.of`). Each statistic comes from them, or else from the longest and latest total that records it (`Stints.rows_for`), and the minutes and counts that he's rated on are the sums of those rows (`sample_of`).

**Last year counts only as the rules below say,** taking the list's scale as it's recorded.

- Nobody else's rating last year moves a player's (`has_his_own_last_year`).
- Leaning follows its formula, and ends between the two ratings. Without it, or with no rating last year, he has his season rating until the limit (`is_leaned_by_the_rule`).
- The limit holds just those who would move further, at its distance (`is_held_by_the_rule`). It only brings them nearer to last year's rating (`is_only_held_nearer`), and only an override is further off (`is_within_the_limit`).
- Setting a limit changes no season rating, nor the rating of anyone who played and isn't held. What a held player "would have had" is what he had with no limit (`limit_moves_only_the_held`).
- Someone who's found to be absent is listed exactly when his Keep box is ticked, leaning is on and there's a table (`Project.keeps`). He has last year's rating, on this year's scale (`is_kept_as`), and differs from each of this season's players in name or year of birth (`find`, in reading/absentees.stet).

**Overrides survive reruns, and stay with their players.**

- No change to the tables, the steps or the season alters one (the claim on `Project`). Removing one leaves the others alone (`Project.remove_override`). Setting one gives it to that player, with his year if he has one, and replaces only the one that he had (`Project.set_override`).
- One with a year is never used for another name or year, nor for a player who has no year and has a namesake. It is used for the player of that name and birth, or for the only one of that name if he has no year, unless two such overrides fit him or IDs have told him from a namesake. If one has his name, birth and ID, he gets one that has all three. One that was saved beside another spelling of him is the exception, and isn't used while any other with a year fits him (`Project.owner_in_use`).
- None is used for two players, kept ones included (`share_no_override`), and those counted as waiting are just those that nobody uses (`unused_overrides`).
- Who has a namesake is worked out rightly from the names, years and IDs that were read (`identities`).

**Saving a table loses none but the one that was opened** (`Project.save_table`).

**Everything else is only tested,** by hand and mostly on generated tables and seasons too. That includes:

- reading the text: which lines are players, their figures, minutes and positions, and that a dash is as good as a 0,
- deciding which rows are one player, which are totals or repeats, which was pasted last, and what's in doubt,
- finding each player's rating last year and everyone who's absent, and when the list's scale and Keep boxes start afresh,
- the rest of what dates and IDs decide about overrides, and bringing along older saves,
- that the scores are the right numbers, that the ratings follow the spread, and that a league keeps its strength, and
- saving, drawing and exporting, with every explanation and count, and the example above.

A saved project's scale, ratings and settings are checked each time that it's opened, and it's refused if one is out of range. These commands run the proofs and the tests:

    stet prove --thorough
    stet test --thorough --scripts

## The rules

### Reading a table

A table needs columns for Player and Minutes, and can have Position, Club, League, Born and ID. The dialog's League field serves for rows that name none. Any other column is a statistic if its numbers and dashes outnumber its unreadable cells, apart from age, matches played and the like. In any name, a run of spaces of any kind is one space, and capitals make no difference.

- A line whose minutes are empty, "n/a", "?" or unreadable is left out, with a note in the preview and on the Tables screen. Write 0 or a dash for someone who didn't play.
- A table that's pasted under another, with other columns, is left out with a note, but only if its header is recognized. That takes a column called Player or Name, and no column that's named with a number.
- An empty cell, "n/a" or "?" is not recorded, and counts as average. A dash (-, – or —) is 0 in a statistic that's counted, and not recorded in one that's a rate already. The preview says where dashes count as 0, and names any column that has nothing else.
- A figure below 0 counts as 0, and one above a million as a million, with a note.
- A cell that lists several positions gives the first. Commas and slashes part them, and so does a hyphen if every part has at most three characters, as in "SG-PG" but not "Centre-Back". Players with no position are ranked together, as "Any".

A number such as "1.234" can be read two ways, so each table has one decimal mark. It's guessed from the figures that can only be read one way, or else from the minutes, or else it's a point. If any cell depends on it, the dialog offers the other way. The mark is kept through edits, so one figure can't change how the others are read. A column that's named as a percentage is never in thousands, and minutes such as "2.430" are, unless more of their column is like "245.333".

Whether a statistic is a rate already, and whether less of it is better, are guessed from its name, shown in the preview, and changed under Weights. One whose figures end in % is marked as a rate when its table is saved, unless you've already chosen. So "0,0" or "0%" can show a table's mark or a rate, where a dash shows neither.

### Namesakes

Rows with the same name are one player, unless their Born years differ, or their IDs within one table. Namesakes are then called "Danilo (1991)", or "Danilo (7)" by ID, or "Danilo (1991) (7)" where it takes both.

Born means its year, which is the cell's first four-digit number, or else the cell as written. But if one table gives a name two dates in one year, that name's Born cells are compared as written, so one day that's written in two ways is then two dates. A bare year isn't a date.

A row may lack the Born or ID that parts the namesakes. It never goes to a player of another year, or of another ID in its table, and two IDs in one table are never joined. It goes to the one who has its ID in that table, or else to the only one at its club, or else to the only one in its league. Their clubs and leagues come from the rows that say whose they are, so the tables' order doesn't matter, and a total's label is no club.

Rows that this doesn't settle are one player of their own, unless they're all totals, which are then left out. Such a row is a total if it would be one for any namesake whose it could be, unless it repeats a spell of one of theirs.

### Totals and repeats

A row is taken for a total by these signs, in this order:

1. Its club or league says so, as "TOT", "Total", "2TM" and "3 Clubs" do.
2. Its table's League field says so, as "All competitions" does, and it names no league of its own. That field marks none of a player's rows if he has no others.
3. Its club lists two of his others, as in "Ash / Elm", or it has no club, and he has a row with one in the same table or league.
4. Its minutes are the sum of two or more club rows, give or take half a minute for each, which are all of his in its league, its table or the season. A league's sum is taken first. No row is such a sum if all those rows, itself included, add up to another total. If he never played for one of two clubs, a row that repeats the other's minutes is a total too.

A player's minutes are those of his club rows, or of his longest total if he has none. A statistic that no club row records comes from the longest total that does, and of those the last pasted, over that row's minutes and at its league's strength. His workings say so. The Tables screen lists what was counted for each transfer, and warns that a club row may be missing if a total is longer than the club rows by over a minute for each.

A row that repeats a player's club and league adds no minutes, if it's in a later table or has the same minutes. Its figures win, and an earlier figure that it lacks is still rated over the minutes that stood beside it. That goes for a total too, even one that's now shorter. So a table can be pasted twice under one League, but a list of single matches isn't a season table. Two like rows do both count if his club rows in that table then add up to a total there.

### Doubts

The Tables screen names a player or a table, the doubt and its remedy when:

- a row could be any of several namesakes',
- he's counted with the same club and minutes, above 0, under two leagues, where a row with no club matches any,
- a total of his is set aside, and isn't the sum of his club rows in its league, its table or the season, give or take half a minute for each,
- he's counted at different positions in two leagues, and one of those rows has no Born, or
- a table's figures for a statistic that's named as a percentage are all 1 or less, and another table has one above 1.

The Ratings screen and the report say how many players and tables are in doubt. A name whose totals are left out counts as one player.

### Making a rating

Each statistic runs through four steps: totals to rates, league strength, a pull to the position's average, and a cap on extremes. Each can be tuned, switched off or dragged into another order. The page warns if rates come after the pull or the cap, since that inflates thin records.

Just before the first pull or cap, or else at the end, a statistic becomes a percentage of the position's average by minutes played. A player's score is 100 plus his weighted distances from those averages. Each position is ranked by score and fitted to the same spread, so an 80 means the same standing for a keeper as for a striker. That gives his *season rating*. Leaning and then the limit turn it into his *calculated rating*, and an override wins over that. Nothing is refitted after the season rating, and the chart of the spread has the final ratings of those who played.

A player in two leagues gets their strengths blended by minutes, and the position of his longest row. A new league starts at 100%, and a new statistic or position at weights of 1. When a table's League is changed, the old name's strength goes along, unless the new name has a strength already, or has rows in any table.

### Last year

A player's rating last year is the one with his name and his date of birth as it's written, or else his year. Failing that, it's the only one that could be his, if it could be nobody else's. Otherwise he's new, so he doesn't lean, and no limit holds him. The spreadsheets have a Born column for this, with his date if he has one.

**The list has its own scale,** which Start next season records. A new list that's pasted starts with the project's scale, and the dialog can change that. While leaning is on or there's a limit, even 0, each rating is brought within that scale, moved in proportion onto this year's and rounded, and the page and the exports show the result. With neither, they're shown as listed.

An edit is a correction if some player keeps his name, his Born cell and his rating, or if both lists have just the same one player. The list then keeps its scale, and each player whose name and Born are unchanged keeps his Keep box. Any other edit makes a new list, and both start afresh.

**Leaning** is the last step, and starts off. It gives

    (season rating × his minutes + last year's × worth) ÷ (his minutes + worth)

rounded to the nearest whole number, with halves going up. The worth is from 90 to 3,600 minutes, and starts at 900. His workings, his explanation and the report give both ratings and the share of each. The ratings spreadsheet ends with a "Season rating" column, which the changes spreadsheet lacks.

**Players who didn't play are kept** while leaning is on and there's a table. Anyone in the list who's in no table is listed and exported as "Did not play", with 0 minutes, last year's rating, and any position that the list gives him. He's in no average, ranking or spread, and changes nobody else's name, override or rating. He can be overridden, and otherwise counts as unchanged.

- He isn't kept if he could be one of this season's players, by having the same name and no differing year of birth. That includes those past the limit on rows, but not someone whose only line is left out.
- Nor is he kept if the list gives him 0 Minutes or a dash, though an empty cell doesn't rule him out. Start next season records minutes, positions and IDs, and passes kept players on, so nobody is kept two seasons running.
- His Keep box, on the Changes screen, starts ticked each season. If it's cleared, he counts as Gone.
- He has his year after his name if he has a namesake, in the tables or anywhere in the list, so clearing a box renames nobody. A bracket after his name in the list is his year if it matches Born, or if there's no such column. It's his ID if it matches that column, or with no ID, if a namesake whom no year tells from him has another.

**The limit,** "Most a rating may move", is a whole number from 0 to 1,000, or empty for none, as it starts. Its field is always on the Changes screen, takes effect on Enter or on leaving it, takes "1,000" as well as "1000", and refuses anything else with a message. It outlasts Start next season.

A player who would move from last year's rating by more than the limit is *held* at that distance. The limit works whether or not leaning is on, but by itself it keeps nobody who didn't play. It isn't a step, so the steps' list and chart don't change. A held player's sheet has a last stop, "Held", and his workings and explanation give what he would have had. An overridden player's last stop is "By hand". He isn't counted as held, though "Go back" gives him the held rating. The Changes screen and the report say how many are held, and how many move further by an override, and the report's method gives the limit.

### Overrides

An override that's outside the scale counts as the nearer end. One that fits nobody *waits*. The Ratings screen and the report then say how many do, and the Overrides screen says which.

- One that's set on a player with a Born year belongs to that name and year, whether or not the page shows the year. If nobody has them, it applies to the only player of that name, provided that he has no year. If several with different years fit him, they all wait.
- Where dates tell namesakes of one year apart, it goes by his date, and one that's set then never goes to another date.
- If two players share a name and a year, it goes by their IDs too, and waits if those don't settle it. Two who share an ID as well are treated as having no year.
- One that's set on a player with no year goes by the name as shown, so it waits if the page adds a year to his name. It also waits if one with a year fits him.
- Changing an override ties it to the player's year, if he has one. It keeps its year and its date while his tables give none. "Go back" on his sheet also removes any that would take its place.

### Saving

Every change is saved in the browser, and the Project menu saves and opens a file. The last 100 changes can be undone until the page is reloaded, or another tab changes the project. Undo, opening a file and starting over replace the whole project, overrides included.

While a paste dialog has unsaved changes, Escape leaves it open, and Cancel discards them. If another tab changes or removes a table while you edit it, yours is saved as a new table.

### Older saves

Every project that the page has ever saved still opens.

- A list from before last year had its own scale gets the project's.
- A table from before decimal marks were kept goes by the guess. If a figure can be read two ways, the table is in doubt until it's edited and saved.
- Strengths and weights follow a name that had odd spaces. If two spellings each had one, the plain spelling's is kept.
- An override from before they had years goes by the name as shown. One from before Born meant its year can go to a namesake of that year who takes its player's place.
- If two overrides with a year were saved under spellings that are now one player, both wait, until one is removed or he's given another. Of two such with no year, the one with plain spaces is used, or else the first.

## Limits

Most of these can give a wrong rating or lose work, often with no warning.

**Pasting**

- A second table whose header isn't recognized, such as one that begins "Goalkeeper", is read under the first one's columns, so its saves can count as goals. Paste each table by itself.
- A footer that has minutes and an unknown label, such as "Team Totals", is rated as a player. Delete that line.
- Two ditto marks (") swallow the lines between them. Write those cells out, and check the preview's count of rows.
- A column of numbers called "Pos" or "Comp" is taken for positions or leagues. Rename it.
- Decimal commas that nothing gives away, as in "1.234" beside "980", are misread until you choose in the dialog.
- A dash that means "unknown" counts as 0, so empty it. Filling in an empty cell can lower a rating, since it counted as average.
- A plus-minus of −1 is no better than one of −30. Give its good and bad parts a column each.
- One table's percent signs make a statistic a rate in every league, even after that table is removed. Clear its box under Weights, and rename one of the columns.
- "Remove the invented players" leaves an invented table that you've edited. Remove it on the Tables screen.
- "Müller" isn't "Muller", and "FW" isn't "Forward". Nor is "Ash FC" "Ash", so pasting both doubles a player's minutes. Spell each name in one way.

**Totals**

- A total with none of the signs counts as a club. So does "Gesamt" or "Season Totals" if a club row is missing, and "Ash / Oak" if only one of those has a row. Call it "Total".
- "TOT" is always a total, even for Tottenham. Spell the club out.
- A club whose minutes happen to be the sum of his others' is set aside. Add a "Total" row that has all his minutes.
- A league's sum comes first. With real clubs of 200, 700 and 900 in one league, and an unlabeled season's total of 1,800 in another, the 900 is set aside and the total counts. Call it "Total".
- Strengths are blended by minutes, so a player's goals don't count at the strength of the league that he scored them in. Override him if that matters.

**Namesakes and overrides**

- Namesakes with no year or ID are one player. An override or a rating last year with no year can go to a namesake who takes its player's place. Give them Born years, and set the override again.
- A row with the wrong kind of Born or ID is one more player, and isn't in doubt. That's a bare year beside namesakes who are told apart by date, or another table's own ID beside those who are told apart by ID. Correct that cell, or empty it.
- An override that was only ever set while its player had no namesake of his year can go to one who takes his place, whatever their dates or IDs. Check the Overrides screen each season.
- An override doesn't move with the scale, so a 19 out of 20 becomes a 19 out of 99. Set it again.

**Last year**

- A player is taken for new when a namesake who was told apart by ID leaves or arrives. Edit last year's list, so that his name there is as the page now shows it.
- A two-digit year, as in "03/05/99", doesn't match "1999", so he's new, and may be kept as well. Write years in full.
- Adding a Born year for everyone makes a new list, which resets its scale and its Keep boxes. Adding one for a single player ticks his box again. Set them again afterwards.
- A new list in which one rating happens to match keeps the old scale. Check the scale in the dialog, which counts the ratings outside it.
- If another tab starts the next season while this one has Last year's dialog or the Start next season question open, confirming it erases the season that was just recorded. Use one tab, or Undo before you reload.

**Size**

- Only the first 5,000 rows are rated, even if a player has more rows after them. The page says so, but the report doesn't, so tell its readers or trim the tables.
- Sliders keep up with a thousand players, and lag at 5,000 rows.
- If over a thousand players share one name, and thousands of rows don't say whose they are, the page can take a minute to open. Give those rows a Born or an ID.

## The code

In site/src, reading/ turns pasted text into players, rules/ has the pipeline and its proofs, explaining/ writes the explanations and the exports, and views/ draws the page. The state is in desk.stet, and the invented season in sample/. A test stands beside its module, or in site/src if its subject spans several, and helpers.tests has what they share.

The page uses Stet's look, data tables, sortable list, code field, undo, uploads, icons, dialogs, menus, tabs, toasts, tooltips and shortcuts. These parts were left:

- extra/panes, since the steps need only one width, and fold away on a phone.
- extra/data_table/grid, since tables are kept and corrected as the text that was pasted, and weights are set by sliders.
- widgets/range_slider, since a scale's ends are exact numbers, which are easier to type.
