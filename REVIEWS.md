# Reviews

## 2027-01-09, after "Limit how far a rating moves in one year"

I read the code and the claims, and drove the page from tests that aren't committed.

These held up:

- The limit, the leaning and the scale, checked against my own sums for every invented player under seven mixes of settings, with scales from 0–1 to 0–1,000. Raising one player's goals step by step never lowered his rating.
- An override through Save to a file, Start empty, Open a file, Start next season and a reload. A table pasted twice, and the ratings spreadsheet pasted back as last year.
- A saved project that's cut short, full storage, odd text in the limit's field, and names with quotes, accents, markup or formulas.
- 5,000 rows of 40 statistics, 130 players on 5,000 rows, and 18,000 ratings last year. The slowest took 40 seconds, from loading to the report.

Each case below starts from Start empty. **The four** is this table, pasted as "Top". By itself it gives Ada 78, Cy 71, Bo 65 and Di 58.

    Player,Club,Min,Goals
    Ada,Ash,2700,18
    Bo,Ash,900,3
    Cy,Elm,90,0
    Di,Elm,1800,2

### Bugs, worst first

**1. Goals from a row with unknown minutes are rated over the player's other minutes, with no warning.**

- Input: the four, and the line `Cy,Oak,n/a,4`. An empty Min cell does the same.
- Right: no rate can be taken from that row, so Cy stays at 71 and the designer is told. That's what happens if the cell says `unknown`. README.md says that an empty cell and "n/a" mean "not recorded" everywhere, not 0.
- Seen: Cy is rated on 4 goals in 90 minutes, and goes top with 78, ahead of Ada's 71. There's no note and no doubt. With her real 2,000 minutes filled in, she has 65.
- Likewise, if Ada's 2700 is emptied, her 18 goals are ignored and she falls to 71, with no note.

**2. A total that's labeled "Season Totals" is counted on top of a club row.**

- Input: the four, and `Bo,Season Totals,2700,18`. His other club is in a league that wasn't pasted.
- Right: the total is set aside, as SPEC.md asks. README.md takes a row for a total if its club says so. With `Season Total`, Bo has 900 minutes and 65, and is flagged as in doubt.
- Seen: Bo has 3,600 minutes and 71, and Cy falls to 65. Nobody is in doubt.

**3. Titles, footnotes and some footers are rated as players, and move everyone else.**

- Input: the four, and a last line of `Source: league office`, or of `Team Totals,,5490,23`.
- Right: the line is left out with a note, as `Team Total,,5490,23` is, and the four keep their ratings.
- Seen: it's listed and exported as a player rated 73, with no note. All four ratings change, to Ada 79, Cy 68, Bo 63 and Di 57.
- Likewise, if a second table with the same columns is pasted below under the title `Low League`, there's a player called "Low League".

**4. A player loses last year's rating, and escapes the limit, when a namesake who was told apart by ID leaves or arrives.**

- Input: paste the first table, which gives Danilo (7) 78. Set the limit to 5, Start next season, and paste the second.

      Player,ID,Club,Min,Goals
      Danilo,7,Ash,2700,18
      Danilo,8,Elm,900,3
      Cy,9,Elm,90,0
      Di,10,Elm,1800,2

      Player,ID,Club,Min,Goals
      Danilo,7,Ash,2700,0
      Cy,9,Elm,90,0
      Di,10,Elm,1800,2

- Right: Danilo is held at 73. He has the same name and ID, and the page itself recorded that ID beside his 78.
- Seen: he's "new" at 59, a fall of 19, and both Danilos count as Gone. Nothing says that anyone moves further than the limit, and leaning ignores his 78 too.
- With the tables in the other order, he rises from 59 to 78 as "new", where he should be held at 64.

**5. Last year's dialog overwrites a season that another tab has just recorded.**

- Input: case 1 of TICKET.md, with the limit at 5. Open Tables, Edit last year's ratings. In a second tab, Start next season. In the first, click Save, with or without a correction.
- Right: the ratings that were just recorded are kept, or the designer is told that they'll be replaced. A table that another tab has changed is never overwritten.
- Seen: last year goes back from Cy 83, Ada 75, Bo 65 and Di 58 to the list of the year before, with no warning. The tables have been cleared, so that was the only record of the season. Only Undo in the first tab can bring it back, and a reload ends that.

**6. Two ditto marks swallow the players between them, with no note.**

- Input: the four with tabs for commas, and a bare `"` for Bo's club and for Di's.
- Right: four players, or a message about a stray quotation mark, which is what one unclosed mark gets.
- Seen: the preview says "2 rows", and Cy and Di are missing. Bo has Di's 1,800 minutes and 2 goals, at a club called "900 3 Cy Elm 90 0 Di".

### For the owner to decide

I tried each of these. README.md names the first six. I've left out those under its "Limits", which are decided.

1. **Should a limit move last year's ratings onto this year's scale while leaning is off?** Rate the four on 1–20, set a limit of 5, Start next season, paste them again and go to 1–99. They get 21, 20, 18 and 17, and there's no warning about the scale, since last year's ratings all fit inside the new one. Going down from 1–99 to 1–20 holds 200 invented players at 20, but that does warn.
2. **Should one matching rating keep last year's old scale?** With leaning on, and Ada 15, Bo 10 and Cy 20 on 1–20, paste Ada 70, Bo 60 and Cy 20 over the list. All three count as 99 last year. Only the dialog hints at it.
3. **Should a rating last year with no Born go to any namesake?** With "Ada, 40" last year and a limit of 5, a new Ada born in 2009 is held at 45 in place of 74. The limit makes this matter more than it did.
4. **Should an override follow a name and year to another ID?** One that's set on Ada, 1999, ID 7 goes to Ada, 1999, ID 8 if she takes her place. Nothing is said.
5. **Should a club row that's set aside for being the sum of the others be a doubt?** Ada with 900 minutes at Ash, and 450 each at Elm and Oak, loses her Ash row and its 9 goals. Only the list of transfers shows it.
6. **Are the preview's hints enough for figures that can be read two ways?** "1.234" beside "980" ranks the lower player first, and a dash that meant "unknown" takes Ada from 78 to 58.
7. **Should a column of numbers be taken for positions or leagues?** If `Pos` is the place in a scorers' chart, everyone is alone at his position and gets 68. If `Comp` is completed passes, each figure becomes a league, and the statistic is in neither of the preview's lists.

## 2027-01-09, a second look at the same code

I looked where the review above didn't: tables that differ in their columns, the League field, corrections to what's already saved, and doing a thing twice. I drove the page from tests that aren't committed. None of the bugs above is repeated here.

These held up:

- Odd names, births and IDs through Start next season, such as `'99`, `=1` and `007`. Everyone's rating was found again.
- Ctrl+Z while a dialog is open, which undoes nothing behind it.
- A million goals in one minute beside 300 players with a year's minutes, with rates after the pull and no cap. Nothing panicked.
- 2,500 rows of 150 statistics, which took 52 seconds from loading, through a rerun and Weights, to the spreadsheet.

Each case starts from Start empty, and **the four** is the same table as above.

### Bugs, worst first

**1. A namesake in another league turns a player's total, or any row of his with no Born, into an extra player.**

- Input: paste the first two tables as "Top". Ada has 77. Then paste the third as "Low".

      Player,Born,Pos,Club,Min,Goals
      Ada,1999,DF,Ash,1800,2
      Ada,1999,DF,Elm,900,1
      Bo,1995,DF,Ash,2700,3
      Cy,1997,DF,Elm,2700,3

      Player,Pos,Club,Min,Tackles
      Ada,DF,2 Clubs,2700,90
      Bo,DF,Ash,2700,60
      Cy,DF,Elm,2700,30

      Player,Born,Pos,Club,Min,Goals
      Ada,2004,GK,Yew,900,0

- Right: two Adas, and the defender keeps 77. The total has her league, her position and the sum of her minutes, and SPEC.md says that it's never counted on top of her club rows. At the least, she should be in doubt.
- Seen: three Adas. The total is a player called "Ada", who tops the list with 78. Ada (1999) loses her tackles and falls to 68. There's no note and no doubt.
- Likewise, within one table, if a TOT row's Born is left empty. And with Bo 1998 at Ash and Bo 2001 at Elm, a second table with no Born makes a third Bo out of both their rows, though the clubs and minutes say whose each is.

**2. A keepers' table under the outfield one has its saves rated as goals.**

- Input: the four, a blank line, and then these lines, in one paste.

      Goalkeeper,Club,Min,Saves
      Gus,Ash,2700,95
      Hal,Elm,2700,80

- Right: README.md says that a table that's pasted under another, with other columns, is left out with a note. With `Player` for `Goalkeeper` it is, and the four keep their ratings.
- Seen: Gus is rated on 95 goals and goes top with 80, Hal gets 74, and Ada falls from 78 to 62. The one note is "Line 7 is left out, because “Min” isn't a season's minutes", which says nothing of the rows below it.
- Likewise with `Player`, if a column of the second header is named with a number, as in `Player,Club,Min,Saves,-9999`.

**3. Adding a Born column to last year's list resets its scale and its Keep boxes.**

- Input: the four, and Ada 15, Bo 12, Cy 18 and Eve 16 as last year's ratings, on a scale of 1 to 20. Switch "Lean on last year" on, and clear Eve's Keep box. That gives Cy 87, Ada 77, Bo 62 and Di 58. Now edit the list, add a Born column with a year for each, as the dialog suggests, and save it.
- Right: nothing moves. README.md says that a corrected list keeps its scale and its boxes, and that it's only a new list if no player's rating is as it was. Here every rating is as it was.
- Seen: Cy falls to 23, Bo to 39 and Ada to 62, and Eve, who had retired, is back with 16. The dialog's scale changes to 1 to 99 by itself, and there's no warning there or on Changes.
- Likewise, filling in just Eve's Born ticks her box again.

**4. A table whose League is given as "Total" or "All competitions" is counted on top of the club rows.**

- Input: the four. Then paste `Player,Club,Min,Goals` and `Bo,Ash,2700,18`, with "Total" or "All competitions" in the dialog's League field.
- Right: the row is set aside. README.md takes a row for a total if its club or league says so, and that field is the league of rows that name none. With "Total" in a League column instead, Bo keeps 900 minutes and 65, and is in doubt.
- Seen: Bo has 3,600 minutes and 71, and Cy falls to 65. "Total" gets a strength slider, and nobody is in doubt.

**5. Moving a table into an existing league changes that league's strength.**

- Input: the four, and two more tables with the same header. "Low" has `Ed,Oak,2700,20` and `Fay,Oak,1800,8`, and is set to 70%. "Second" has `Gus,Yew,900,2`, and is set to 50%. Leave Top at 100%. Edit "Second", and change its League to "Top".
- Right: Top stays at 100%, since only Gus's table was corrected. That gives Ada 81, Ed 75, Cy 71, Bo 68 and Fay 65. Giving two tables one League is the page's own remedy for a doubt.
- Seen: all of Top drops to 50%, below Low. Ed gets 81, Ada 75, Fay 71, Cy 68 and Bo 65. The slider moves, but nothing says so.
- In the invented season, changing "Northern Isles" to "Meridian Premier" takes the top league to 72%, and 225 ratings differ from those at 100%.

**6. Confirming Start next season in two tabs erases the season.**

- Input: the four. Choose Start next season, and leave its question open. In a second tab, Start next season. Go back to the first, and click Start.
- Right: last year keeps the four ratings that were just recorded. There's nobody left to record, and the menu doesn't offer Start next season then.
- Seen: Last year goes from "4 ratings" to "0 ratings", with no warning. The tables have been cleared, so that was the only record. Only Undo in the first tab brings it back, and a reload ends that. Next season everyone is "new", and no limit holds anyone.

### For the owner to decide

I tried each of these. They're in addition to the seven above.

1. **Should an override move with the scale?** Set Ada to 19 on 1–20, and go to 1–99. She goes from first to last, with 19 against a calculated 78. It's listed as "In use", and nothing warns of it.
2. **Should a year of two digits be read as a year?** With Born "03/05/99" this season and "1999" last year, Ada is "new", so she neither leans nor is held. With leaning on she's listed twice, once as "Did not play". README.md does say that such a cell is compared as written.
3. **Should one table's percent signs change a statistic for every league, and for good?** Saves of 60 in 2,700 minutes, 45 in 900 and 50 in 1,800 give 59, 77 and 68. Paste another league with Saves of "71%", and the counts are taken as rates too. Remove that table, and the three get 77, 59 and 68, until the box under Weights is cleared.
4. **Should "Remove the invented players" remove a table that was edited?** Change one figure in "Northern Isles" to try the page, and then paste the four, as FW, with that box ticked. Its 67 invented players stay, are exported, and take Di from 58 to 51. README.md doesn't mention this.
5. **Should one club that's spelled in two ways be a doubt?** Paste the four again as "Top", with "Ash FC" and "Elm FC". Everyone's minutes double, and Bo and Cy swap ratings. Only the list of transfers shows it. The same minutes under two leagues are a doubt already.
6. **Should "Ash / Oak" be a total when only one of those clubs has a row?** With `Bo,Ash / Oak,2700,9` in one league and `Bo,Oak,1800,6` in another, Bo has 4,500 minutes, and isn't in doubt. README.md asks for rows at both clubs.
7. **Should goals count at the strength of the league that they were scored in?** Ada and Bo each play 900 minutes at 100% and 900 at 50%. Her 10 goals are all in the strong league, and his 11 all in the weak one, yet he's rated above her, since strengths are blended by minutes.
8. **Should the report say that rows past 5,000 were left out?** The page does, but the report, which is what others read, says "Ratings for 5,000 players" and no more. A player whose later rows are past the limit is rated on his first alone.
