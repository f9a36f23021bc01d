# Ratings Desk

A web page that turns uneven season statistics into a sports game's ratings, and explains each one. It has no server, and keeps your work in the browser. It's written in Stet, whose pages are experimental, and it has only been tried in Chromium.

    stet run --watch    # serves it at http://127.0.0.1:8080
    stet release        # writes the site to site/dist

## Using it

It opens on an invented season, with 231 footballers in three leagues.

1. **Paste a table** for each league. It needs columns for Player and Minutes, and can have Position, Club, League, Born and ID. Other columns of numbers or dashes are statistics, apart from age, matches played and the like. Check the preview, which says which are taken as rates already, and for which less is better.
2. **Arrange the steps:** totals to rates, league strength, a pull to the position's average, and a cap on extremes. Each can be tuned, switched off or dragged into another order. "Lean on last year" always comes last, and starts off.
3. **Weight** the statistics for each position, and choose the **scale and spread**.
4. **Open a player** to see his workings, or to override his rating.
5. **Export** a report that has the largest changes from last year and every player's workings, or spreadsheets of the ratings and the changes.

While a paste dialog has unsaved changes, Escape leaves it open, and Cancel discards them. The Project menu saves and opens a file, and starts the next season. The last 100 changes can be undone until the page is reloaded, or another tab changes the project.

## How a rating is made

Each statistic runs through the steps, and becomes a percentage of the position's average by minutes played. That comparison comes just before the first pull or cap, or else at the end. A player's score is 100 plus his weighted distances from those averages. Each position is then ranked by score and fitted to the same spread, so an 80 means the same standing for a keeper as for a striker. That gives his *season rating*, which is also his *calculated rating* unless the last step is on, or he's held by a limit.

## Leaning on last year

With "Lean on last year" on, the calculated rating, before any limit, is

    (season rating × his minutes + last year's × worth) ÷ (his minutes + worth)

rounded to the nearest whole number, halves up. The worth is from 90 to 3,600 minutes, and starts at 900. A player with no rating last year keeps his season rating. Nothing is refitted afterwards, and an override still wins. His workings, his explanation and the report give both ratings and the share of each, and the ratings spreadsheet's last column is "Season rating".

**Last year has its own scale.** Start next season records it. For a list that's pasted, or was saved before this, it starts as the project's scale, and Last year's dialog can change it. While the step is on or there's a limit, even 0, each of those ratings is brought within that scale, moved in proportion onto this year's and rounded, and the page and the exports show the result. With neither, they're shown as listed.

**Players who didn't play are kept,** while the step is on and there's a table. Anyone in last year's list who's in no table is listed and exported, marked "Did not play", with 0 minutes, last year's rating, and the position that the list gives him, if any.

- He isn't kept if he could be one of this season's players, by having the same name and no differing year of birth, or if the list gives him 0 Minutes. Start next season records minutes, positions and IDs, and passes kept players on, so nobody is kept two seasons running.
- He's in no average, ranking or spread, and changes nobody else's name, override or rating. He has his year after his name if he has a namesake.
- He can be overridden, and an override that he had applies by the usual rules.
- The Changes screen has a Keep box for each, which starts ticked. One who isn't kept counts as Gone. The boxes are saved, can be undone, and start afresh each season.

## Limiting how far a rating moves

"Most a rating may move", on the Changes screen, is a whole number from 0 to 1,000, or empty for no limit, as it starts. Anything else is refused with a message. It's saved, can be undone, and outlasts Start next season.

The limit comes after "Lean on last year", whether that's on or off, and by itself it keeps nobody who didn't play. A player who would rise or fall from last year's rating, on this year's scale, by more than the limit is *held* at that distance from it, and that's his calculated rating. One who moves by exactly the limit isn't held, nor is a new player. Nothing is refitted, and season ratings stay as they are.

A held player's workings and explanation say so, and give what he would have had. While there's a limit, the Changes screen and the report say how many are held, and the report's method gives the limit. It isn't a step, so the steps' list and their chart don't change.

**An override still wins,** however far it is from last year's rating. Its player isn't counted as held, though "Go back" gives him the held rating. The Changes screen and the report say how many players move further than the limit in this way.

## The rules, and what's proved

The proofs cover the way from the players' rows to the list of ratings. **What comes before and after is only tested:**

- reading the pasted text: which lines are players, and their figures, minutes and positions,
- deciding which rows are one player, and which are totals,
- finding each player's rating last year. One whose rating isn't found is new, so he doesn't lean on it, and no limit holds him,
- saving, drawing and exporting.

So a rule can be proved and still fail on a table that's misread. REVIEWS.md has such tables.

**A better statistic, or a better rating last year, never earns a lower rating.** It's proved for any steps in any order, any weights, any spread and any limit, with all the rounding:

- Improve a player's figures, on a total or a club row, or his rating last year, and change nothing else. When everyone is rated again, his rating doesn't fall.
- Of two players in one position, with the same minutes in equally strong leagues, one whose season is no worse at anything never has a lower season rating. Nor has he a lower calculated rating, if his rating last year is no lower too, or neither had one. An override can be anything.
- A better rating in last year's list is never a lower one on this year's scale, which covers a kept player.

The proofs take "better" from the Weights screen, where it begins as a guess, and they would also allow everyone to get the same rating. That a better number in a cell is read as better, and changes how no other is read, is tested on generated tables in both decimal notations.

A number such as "1.234" or "1,234" can be read two ways, so each table has one decimal mark. It's guessed when the table is pasted: from the figures that can only be read one way, or else from the minutes, or else it's a point. If any cell depends on it, the dialog shows how that's read, and offers the other way. The mark is kept when the table is edited, so **one figure can't change how the others are read.** A column that's named as a percentage is never in thousands. Minutes such as "2.430" are thousands, unless more of their column is like "245.333". There are two limits:

- A table with decimal commas that shows no sign of them is misread until you choose in the dialog, and that includes "1.234" beside "980". One that was saved before marks were kept goes by the guess, and is in doubt, until it's edited.
- A statistic that wasn't recorded counts as average, so filling in an empty cell can lower a rating.

**A calculated rating lies between a player's season rating and his last year's, and nobody else's rating last year moves it.** Both are proved, and so is the number itself. Before any limit, it's what the formula under "Leaning on last year" gives. If that step is off, or he had no rating last year, it's his season rating.

**Holding a player only brings his rating nearer to last year's, and moves nobody else.** It's proved that:

- a player is left alone if there's no limit, if he had no rating last year, or if he moves by no more than the limit,
- anyone else's calculated rating is at the limit's distance from last year's,
- while there's a limit, only an override is further than that from last year's rating, on this year's scale, and
- if a limit is set and everyone is rated again, no season rating changes, nor the rating of anyone who isn't held, and what a held player "would have had" is what he had with no limit.

That takes last year's scale as it's recorded, which for a pasted list is a guess until you check it. Reading the limit's field, counting those who are held or move further, and leaving the steps' list and chart alone are only tested.

**A kept player changes nobody else's rating.** It's proved that:

- season ratings come from this season's players alone,
- someone who's found to be absent is listed exactly when his Keep box is ticked, the step is on and there's a table,
- his calculated rating is last year's, on this year's scale, and
- he differs from each of this season's players in his name or his year of birth.

Finding everyone who's absent, and the name, position and minutes that are shown for him, are only tested, by hand and against a plain model on generated seasons of namesakes.

**Ratings are whole numbers within the chosen scale.** It's proved that each player in the first 5,000 rows, and each who's kept, is rated just once, and that his rating is on the scale, with or without an override.

**Overrides survive reruns.** It's proved that no change to the tables, the steps or the season alters an override, that removing one from the list leaves the others alone, and that setting one replaces only the one that its player had. It's also proved that each player's rating is the override that the rules below find for him, or the nearer end of the scale if that has become too small for it, and his calculated rating if they find none. Undo, opening a file and starting over replace the whole project, overrides included.

**An override stays with the player that it was set on, and never goes to one with another year of birth.**

- One that's set on a player who has a Born year belongs to that name and year, whether or not the page shows the year. If nobody has them, it applies to the only player of that name, provided that he has no year. Otherwise it waits.
- Where dates tell namesakes of one year apart, it goes by his date, and one that's set then never goes to another date. One that was set while he was alone, or saved before Born meant its year, can go to a namesake of his year who takes his place.
- One that's set on a player with no year, or was saved before overrides had years, goes by the name as shown. **So it waits if the page adds a year to his name, and it can go to a namesake who takes his place.** Set it again once he has a year, and it's tied to that.
- If one of each kind fits a player, the one with the year is used, and the other waits.
- If two with a year were saved under spellings that are now one player, both wait, until one is removed or he's given another. Of two such with no year, the one with plain spaces is used, or else the first.
- While any override is waiting, the Ratings screen and the report say how many are, and the Overrides screen says which.

It's proved that:

- a player has the override that was just set on him, with his year if he has one,
- one with a year is never used for another name or another year, nor for a player who has no year and has a namesake,
- one with a year is used for the player of that name and year (and date, where that matters), or for the only player of that name if he has no year. This leaves out a player whom two such overrides match, and namesakes who have been told apart by ID,
- if an override has a player's name, birth and ID, he gets one that has all three, unless it was saved beside another spelling of him,
- one that was saved beside another spelling isn't used while any other with a year fits him,
- no override is used for two players, kept ones included,
- the overrides that are counted as waiting are just those that nobody uses, and
- who has a namesake is worked out rightly from the names, years and IDs that were read.

The rest of what dates and IDs decide, and bringing along overrides that were saved under other spellings, are only tested, by hand and on generated histories of tables.

**A season total is never counted on top of club rows.** For each statistic, a player is rated on his club rows or on one total, never both. If none of his club rows records it, it comes from the longest total that does, and of those the last pasted, over that row's minutes and at its league's strength. His minutes stay those of his club rows, and his workings say which figures came from a total.

It's proved that if a player has club rows, just those give his minutes, that each statistic's rows are chosen by that rule, and that the minutes and counts that he's rated on are the sums of the chosen rows that record them. Recognizing a total, telling which was pasted last, and joining rows that repeat, are only tested, on generated seasons with each kind of total. So is keeping a total from becoming an extra player when there's a namesake (see "Namesakes"). A row is taken for a total if:

- its club or league says so, as "TOT", "Total", "2TM" and "3 Clubs" do, though the page doesn't know every such label,
- its table's League field says so, as "Total" and "All competitions" do, and it names no league of its own. If a player has no other rows, that field marks none of his,
- its club lists two of his others, as in "Ash / Elm",
- it has no club, and he has a row with one in the same table or league, or
- its minutes are the sum of two or more club rows, give or take half a minute for each, being all of his in its league, in its table or in the season. It isn't if all those rows, itself included, add up to another total. Where he never played for one of two clubs, a row that repeats the other's minutes is a total too.

**Where minutes can be read in two ways, the sum within one league is the total.** With 200, 700 and 900 in one league and 1,800 in another, the 900 is set aside and the 1,800 counts. That's wrong if the three are all clubs and the 1,800 is his season's total, since he then loses a club and has the total counted, with no doubt raised. Call it "Total", and all three count.

**A total with none of these signs counts as a club,** as "Gesamt" does if a club row is missing. Call it "Total". The Tables screen lists what was counted for each transfer.

**Players at different positions are never ranked against each other.** It's proved that a player's season rating comes from the figures of those at his position, and nobody else's. Those who are given no position are ranked together, as "Any". A cell that lists several positions gives the first. Commas and slashes part them, and so does a hyphen where every part has at most three characters, as in "SG-PG". Otherwise a name keeps its hyphens, as "Centre-Back" does. Capitals make no difference.

**Writing a dash for a 0 changes nobody's rating,** in any counted column. This is only tested, on generated tables and the invented season. A dash (-, – or —) is 0 in a statistic that's counted, and the preview says when a table has such dashes, and names any column that has nothing else. In one that's marked "Already a rate" it's not recorded, as an empty cell, "n/a" and "?" are everywhere. A table can't say which it means, so **a dash that stands for "unknown" has to be emptied.** A column is a statistic if its numbers and dashes outnumber its unreadable cells. A zero that's written "0,0" or "0%" can also be what shows a new table's decimal mark, or that a column is a rate, and a dash shows neither.

**The figures on a line with unknown minutes are never rated.** A line whose minutes are empty, "n/a", "?" or unreadable is left out, with a note in the preview and on the Tables screen. A 0 or a dash is 0 minutes, so write one of those for someone who didn't play. This is only tested, on generated tables.

**Also only tested:** that the scores are the right numbers (against sums done by hand, and a plain model in floats), that the ratings follow the spread, and that the explanations are true. The proofs are about runs that finish, and don't rule out a panic. At run time, a saved or opened project is checked against the limits on its scale, ratings and settings, and refused if it breaks one.

    stet prove --thorough
    stet test --thorough --scripts

## Namesakes

Rows with the same name are one player, unless their Born years differ, or their IDs within one table. Namesakes are then called "Danilo (1991)", or "Danilo (7)" by ID, or "Danilo (1991) (7)" where it takes both.

A row that lacks the Born or ID that parts them goes to the only one of them at its club, or else to the only one in its league. Their clubs and leagues are those of the rows that say whose they are, so the order of the tables doesn't matter, and a total's label is no club. Rows that this doesn't settle are in doubt. They stay one player of their own, unless they're all totals, which are then left out. This is only tested, by hand and on generated seasons of namesakes.

- Whatever the row does have comes first. It never goes to a player of another year, or of another ID in its table, and it does go to one who has its ID there. Two IDs in one table are never joined.
- An unsettled row is a total if it would be one for any of the namesakes that it could belong to, unless it repeats a spell of one of theirs.
- **A row that has the wrong kind of Born or ID isn't settled, and isn't in doubt.** A bare year beside namesakes who are told apart by date is one more player, and so is another table's own ID beside those who are told apart by ID. Correct that cell, or empty it.

## Doubts

The tables can't settle some things. The Tables screen names the player or the table, the doubt and its remedy when:

- a row could be any of several namesakes', whether it's rated apart or left out,
- he's counted with the same club and minutes, above 0, under two leagues, where a row with no club matches any,
- a total of his is set aside, and isn't the sum of his club rows in its league, its table or the season, give or take half a minute for each,
- he's counted at different positions in two leagues, and one of those rows has no Born,
- a table's figures for a statistic that's named as a percentage are all 1 or less, and another table has one above 1, or
- a table has a figure that can be read two ways, and no decimal mark has been saved for it.

The Ratings screen and the report say how many players and tables are in doubt, if any, and a name whose totals are left out counts as one player. Finding them is only tested.

## Limits

The owner has decided that these stay, though each can give a wrong rating.

- "TOT" is always a total, even for Tottenham, and a total with no sign of being one is a club.
- Namesakes with no year are one player, and an override with no year goes by name, so it can go to next season's namesake.
- "Müller" isn't "Muller", and "FW" isn't "Forward".
- Figures below 0 count as 0, with a note, so a plus-minus of −1 is no better than one of −30.
- Filling in an empty cell can lower a rating.

## Choices where the brief is silent

- In the names of players, clubs, leagues, positions and columns, any run of spaces of any kind is one space. Saved strengths and weights follow, and if two spellings each had one, the plain spelling's is kept.
- Born means its year: the cell's first four-digit number, or else the cell as written. But if one table gives a name two different dates in one year, that name's Born cells are compared as written. A bare year isn't a date, and one day that's written in two ways is two dates.
- A player's rating last year is the one with his name and his date of birth as it's written, or else his year. Failing that, it's the only one that could be his, if it could be nobody else's. The spreadsheets have a Born column for this, with his date if he has one. One with no year can go to a namesake who takes his place.
- Last year's list keeps its scale and its Keep boxes when it's corrected. One that's pasted over it is a new list if no player's rating is as it was, unless both have just the same one player. **If one rating happens to match, the old scale stays,** so check it in the dialog, which counts the ratings outside it.
- In last year's list a dash under Minutes is 0, and an empty cell isn't. Someone whose row is past the limit of 5,000 isn't kept, but one whose only line is left out, as unreadable or for unknown minutes, is.
- A kept player's namesakes include everyone of his name in last year's list, kept or not, so clearing a box renames nobody. A bracket after his name there is his year if it matches Born, or if the list has no such column. It's his ID if it matches that column, or with no ID, if a namesake whom no year tells from him has another.
- The limit's field is shown even while there's no table or no list from last year. It takes effect on Enter or on leaving it, and takes "1,000" as well as "1000". A held player's sheet has a last stop, "Held", where an overridden one's has "By hand".
- A kept player counts as unchanged, unless he's overridden. The chart of the spread has the final ratings of those who played. The changes spreadsheet has no "Season rating" column.
- If two players share a name and a year, an override goes by their IDs too, and waits if those don't settle it. One that was only ever set while the other was absent can go to that other while he's listed alone, since he may be the same man under another league's ID. Two who end up with one ID as well are treated as having no year. If overrides with different years all fit one player who has no year, they all wait.
- Changing an override keeps its year and its date, even while the player's tables give none. "Go back" on his sheet also removes any that would take its place.
- A row that repeats a player's club and league adds no minutes, if it's in a later table or has the same minutes. Its figures win, and an earlier figure that it lacks is still rated over the minutes that stood beside it. That goes for a total too, so one that's pasted again under the same label and League is one total, even if it's now shorter. A table can thus be pasted twice under one League, but a list of single matches isn't a season table. Two like rows do both count if his club rows in that table then add up to a total there.
- A table that's pasted under another, with other columns, is left out with a note.
- If another tab changes or removes a table while you edit it, yours is saved as a new table. It's proved that saving a table loses none but the one that was opened.
- A total that has no club rows beside it is used. The Tables screen warns if a club row seems to be missing. Check it if a real club is called "TOT", which has to be spelled out, or if one club's minutes happen to be the sum of the others', to within rounding, and no total says otherwise.
- A player in two leagues gets their strengths blended by minutes, and the position of his longest row.
- A statistic that wasn't recorded counts as average. One below 0 counts as 0, and one above a million as a million, with a note.
- When a table's League is changed, the old name's strength goes along, unless the new name has a strength already, or has rows in any table. That's only tested, on generated saves.
- A new league starts at 100%, and a new statistic or position at weights of 1. Whether less of a statistic is better, and whether it's a rate already, are guessed from its name, and can be changed under Weights. One whose figures end in % is marked as a rate when its table is saved, unless you've already chosen.
- Rates may be taken after the pull or the cap, though that inflates thin records. The page warns of it.
- Only the first 5,000 rows are rated. Sliders keep up with a thousand players, and lag at the limit. If over a thousand players share one name, and thousands of rows don't say whose they are, the page can take a minute to open.

## The code

In site/src, rules/ has the pipeline and its proofs, reading/ turns pasted text into players, explaining/ writes the explanations and the exports, and views/ draws the page. desk.stet has the state, and sample/ the invented season.

The page uses Stet's look, data tables, sortable list, code field, undo, uploads, icons, dialogs, menus, tabs, toasts, tooltips and shortcuts. These parts were left:

- extra/panes, since the steps need only one width, and fold away on a phone.
- extra/data_table/grid, since tables are kept and corrected as the text that was pasted, and weights are set by sliders.
- widgets/range_slider, since a scale's ends are exact numbers, which are easier to type.
