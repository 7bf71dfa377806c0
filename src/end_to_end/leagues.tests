// Results files that several of these tests use, each with the options that it's usually run with.

// The first three matches are the ones that replay.tests works by hand.
pub const tiny_league = """
  date,home,away,home_score,away_score,neutral
  2020-01-01,Ayr,Bath,4,0,
  2020-01-08,Bath,Ayr,1,1,yes
  2020-08-01,Bath,Ayr,0,1,
  2020-08-08,Ayr,Cork,,,
  2020-08-09,Bath,Ayr,,,yes
  2020-03-01,Ayr,Bath,,,
  """

pub const fixed_formula = "--speed 20 --home-advantage 100 --margin-bonus 50 --fade 50"

pub const small_league = """
  date,home,away,home_score,away_score,neutral
  2023-04-15,Ashby,Brook,2,0,
  2023-04-15,Carrow,Elmley,1,1,
  2023-04-22,Elmley,Ashby,3,0,
  2023-04-22,Brook,Carrow,0,1,
  2024-04-20,Brook,Ashby,1,1,
  2024-01-13,Ashby,Carrow,4,0,
  2024-04-27,Carrow,Brook,2,1,
  2024-09-07,Dunmore,Ashby,2,0,
  2024-09-07,Brook,Carrow,3,1,
  2024-09-14,Ashby,Brook,0,5,yes
  2024-09-14,Carrow,Dunmore,1,1,
  2024-09-15,Fenwick,Carrow,0,4,
  2024-09-21,Ashby,Garth,,,

  """

pub const weekly_options =
  "--min-matches 2 --speed 15 --home-advantage 50 --margin-bonus 25 --fade 25"

pub const neutral_draws = """
  neutral,date,home,away,home_score,away_score
  yes,2023-09-01,Ashby,Brook,1,1
  yes,2024-09-01,Ashby,Brook,1,1

  """

pub const draws_formula = "--speed 40 --home-advantage 100 --margin-bonus 0 --fade 0"

pub const mixed_grounds = """
  date,home,away,home_score,away_score,neutral
  2023-09-02,Ashby,Brook,1,1,yes
  2023-12-09,Brook,Carrow,3,0,
  2024-03-02,Carrow,Ashby,0,1,yes
  2024-05-04,Ashby,Brook,2,0,
  2024-09-07,Brook,Ashby,2,1,yes
  2024-09-14,Carrow,Brook,0,2,
  2024-09-21,Ashby,Brook,,,yes
  2024-09-22,Carrow,Ashby,,,
  2024-11-02,Brook,Carrow,,,yes

  """

pub const mixed_options =
  "--min-matches 2 --speed 40 --home-advantage 100 --margin-bonus 50 --fade 25"

// Ashby and Brook are exactly equal, and next meet on neutral ground. It goes with mixed_options.
pub const equal_sides = """
  date,home,away,home_score,away_score,neutral
  2023-09-02,Carrow,Dunmore,1,1,yes
  2023-12-09,Carrow,Dunmore,3,0,
  2024-03-02,Dunmore,Carrow,0,1,
  2024-05-04,Carrow,Dunmore,2,0,
  2024-09-07,Ashby,Brook,0,0,yes
  2024-09-14,Brook,Ashby,2,2,yes
  2024-09-21,Ashby,Brook,,,yes

  """

// For the files that a test writes out for itself.
pub const desk_options =
  "--min-matches 2 --speed 20 --home-advantage 50 --margin-bonus 50 --fade 25"
