// The whole search, with no options, on ten seasons in which players come and go.
import server/scenarios
import ../main { run_on, with_tool }

const short_careers: [u8] = embed "short_careers.csv"

test "with no options, the best of 36,960 formulas is published" with scenarios {
  expected = """
    FORMULA, the best of 36,960 formulas on 619 matches from 2015-16 to 2022-23
    Update speed        28  points at stake in a match  (tried 2:60:2)
    Home advantage      70  points                      (tried 0:150:10)
    Winning margin     25%  more for each doubling      (tried 0:150:25)
    Off-season fading   0%  of the way back to 1500     (tried 0:50:5)
    Seasons begin in July. Equal sides draw 23.05% of the time.

    RANKINGS after the matches of 2024-12-27
    Rank  Team  Rating  Played
       1  P27     1600      55
       2  P30     1584      43
       3  P31     1572      32
       4  P26     1529      38
       5  P29     1450      42
       6  P28     1424      46
       7  P25     1412      44
       8  P33     1394      36
       9  P32     1379      35
      10  P24     1357      70

    PROVISIONAL, with fewer than 30 matches
    Team  Rating  Played  Last season
    P35     1598      15  2024-25
    P34     1583      19  2024-25
    P03     1582      22  2016-17
    P02     1530      17  2015-16
    P05     1525      29  2016-17
    P01     1515      13  2015-16
    P00     1459      13  2015-16
    P36     1454      12  2024-25

    INACTIVE, with no result in the last two seasons
    Team  Rating  Played  Last season
    P23     1706      49  2022-23
    P19     1613      55  2021-22
    P10     1612      44  2018-19
    P11     1605      44  2018-19
    P15     1590      58  2020-21
    P22     1544      46  2022-23
    P09     1531      76  2018-19
    P17     1523      47  2020-21
    P14     1517      53  2019-20
    P06     1514      53  2017-18
    P07     1511      47  2017-18
    P21     1489      67  2022-23
    P13     1467      47  2019-20
    P16     1456      37  2020-21
    P18     1450      66  2021-22
    P20     1396      44  2021-22
    P08     1380      37  2017-18
    P04     1325      38  2016-17
    P12     1324      57  2019-20

    NEXT WEEK'S ODDS
    Date        Home  Away  Home win  Draw  Away win
    2025-01-04  P27   P30        51%   22%       27%

    ACCURACY on the seasons that were kept out of the tuning
    Season   Matches   Error  Baseline  Home won  Favorite won  0%         50%        100%
    2023-24       77  0.1645    0.1797     67.8%         66.1%  █████████████████·········
    2024-25       77  0.1904    0.2079     58.5%         64.6%  █████████████████·········
    All          154  0.1774    0.1938     62.9%         65.3%  █████████████████·········
    Error is the mean squared error, so lower is better. The baseline knows only who is at home.
    The percentages leave out drawn matches.

    """
  with_tool(() => { expect run_on(short_careers, "").stdout == expected })
}
