// How the real main reports nests.
import csv
import server/scenarios { CommandResult, run_command }
import ./main { two_tree_map, with_tool }

pub const nest_map = """
  ncols 10
  nrows 7
  xllcorner 1000
  yllcorner 2000
  cellsize 2
  30 32 34 32 30 28 1 1 1 1
  32 36 38 36 32 29 14 15 1 1
  34 38 40 38 34 30 15 18 14 1
  32 36 38 36 32 29 14 15 1 1
  30 32 34 32 30 28 1 1 1 1
  12 12 12 12 12 1 1 -9999 1 1
  8 8 8 8 8 1 1 1 1 1
  """

// ## The text report

test "a line ends with its nests, and the report with those near no line" with scenarios {
  lines = "line,x,y\nEast,1014,2004\nEast,1014,2010\n"
  nests = """
    nest,x,y
    N1,1011.4,2009
    N2,1015,2008.2
    N3,1014,2005.2
    N4,1003,2013
    N5,1017.8,2004.2
    N6,1010,2007
    N7,1003,2001
    """
  stdout = """
    Map of 10 by 7 cells of 2 m: 2 trees (1 tall), 1 gap

    Line East, 6.0 m long: 1 tree (0 tall), 1 gap
    Warning: the map has no data for 4.00 m² near this line

    along m  offset m  tree        x        y  height m  crown m²  notes
        5.0     1.0 R     2  1015.00  2009.00     18.00     28.00

    along m  offset m  gap        x        y  area m²  notes
    0.0-6.0     1.0 L    1  1015.00  2001.00    88.00  edge

    Nests: 5 (833.3 per km). Nest trees: 2 (1 tall)

    along m  offset m        x        y       place  tree  height m  crown m²  nest
        0.2     3.8 R  1017.80  2004.20      in gap                            N5
        1.2     0.0    1014.00  2005.20  near crown     2     18.00     28.00  N3
        3.0     4.0 L  1010.00  2007.00    in crown     1     40.00    120.00  N6
        4.2     1.0 R  1015.00  2008.20    in crown     2     18.00     28.00  N2
        5.0     2.6 L  1011.40  2009.00    in crown     1     40.00    120.00  N1

    Nests near no line: 2. Nest trees: 1 (1 tall)

          x        y     place  tree  height m  crown m²  nest
    1003.00  2013.00  in crown     1     40.00    120.00  N4
    1003.00  2001.00  no crown                            N7

    """
  with_tool(nest_map, lines: lines, nests: nests, () => {
    expect run_command("map.asc lines.csv --nests nests.csv --distance 4 --smooth 0")
      == CommandResult { stdout }
  })
}

test "a nest off the map counts for its line, and a line may have none" with scenarios {
  lines = "line,x,y\nLong,1002,2009\nLong,1032,2009\nEmpty,1003,2002\nEmpty,1007,2002\n"
  nests = "nest,x,y\nbeyond,1030,2010.5\nb,1007,2010\na,1007,2008\n"
  stdout = """
    Map of 10 by 7 cells of 2 m: 2 trees (1 tall), 1 gap

    Line Long, 30.0 m long: 2 trees (1 tall), 1 gap
    Warning: the strip along this line isn't all on the map

    along m  offset m  tree        x        y  height m  crown m²  notes
        3.0     0.0       1  1005.00  2009.00     40.00    120.00  tall, edge
       13.0     0.0       2  1015.00  2009.00     18.00     28.00

      along m  offset m  gap        x        y  area m²  notes
    15.0-17.0     0.0      1  1015.00  2001.00    88.00  edge

    Nests: 3 (100.0 per km). Nest trees: 1 (1 tall)

    along m  offset m        x        y     place  tree  height m  crown m²  nest
        5.0     1.0 L  1007.00  2010.00  in crown     1     40.00    120.00  b
        5.0     1.0 R  1007.00  2008.00  in crown     1     40.00    120.00  a
       28.0     1.5 L  1030.00  2010.50   off map                            beyond

    Line Empty, 4.0 m long: 0 trees (0 tall), 0 gaps

    Nests: 0 (0.0 per km). Nest trees: 0 (0 tall)

    """
  with_tool(nest_map, lines: lines, nests: nests, () => {
    expect run_command("map.asc lines.csv --nests nests.csv --distance 2 --smooth 0")
      == CommandResult { stdout }
  })
}

test "without lines, all the nests are listed, and a border's are east or south of it"
    with scenarios {
  nests = """
    nest,x,y
    border east,1012,2009
    border south,1005,2004
    northwest corner,1000,2014
    east edge,1020,2009
    south edge,1005,2000
    just west,999.9,2009
    hole,1015,2004
    clearing,1019,2001
    Sarang Ü,1005,2009
    """
  stdout = """
    Map of 10 by 7 cells of 2 m: 2 trees (1 tall), 1 gap

    tree        x        y  height m  crown m²  notes
       1  1005.00  2009.00     40.00    120.00  tall, edge
       2  1015.00  2009.00     18.00     28.00

    gap        x        y  area m²  notes
      1  1015.00  2001.00    88.00  edge

    Nests: 9. Nest trees: 2 (1 tall)

          x        y       place  tree  height m  crown m²  nest
    1012.00  2009.00    in crown     2     18.00     28.00  border east
    1005.00  2004.00  near crown     1     40.00    120.00  border south
    1000.00  2014.00    in crown     1     40.00    120.00  northwest corner
    1020.00  2009.00     off map                            east edge
    1005.00  2000.00     off map                            south edge
     999.90  2009.00     off map                            just west
    1015.00  2004.00     no data                            hole
    1019.00  2001.00      in gap                            clearing
    1005.00  2009.00    in crown     1     40.00    120.00  Sarang Ü

    """
  with_tool(nest_map, nests: nests, () => {
    expect run_command("map.asc --nests nests.csv --smooth 0") == CommandResult { stdout }
  })
}

test "a nest on a border that no float holds is still east or south of it" with scenarios {
  map = "ncols 7\nnrows 1\nxllcorner 588000\nyllcorner 9900000\ncellsize 0.1\n30 28 26 10 12 11 0\n"
  nests = """
    nest,x,y
    a,588000.29,9900000.05
    b,588000.3,9900000.05
    c,588000.6,9900000.05
    d,588000.2,9900000.1
    e,588000.7,9900000.05
    """
  stdout = """
    Map of 7 by 1 cells of 0.1 m: 2 trees (1 tall), 0 gaps

    tree          x           y  height m  crown m²  notes
       1  588000.05  9900000.05     30.00      0.03  tall, edge
       2  588000.45  9900000.05     12.00      0.03  edge

    Nests: 5. Nest trees: 2 (1 tall)

            x           y     place  tree  height m  crown m²  nest
    588000.29  9900000.05  in crown     1     30.00      0.03  a
    588000.30  9900000.05  in crown     2     12.00      0.03  b
    588000.60  9900000.05  no crown                            c
    588000.20  9900000.10  in crown     1     30.00      0.03  d
    588000.70  9900000.05   off map                            e

    """
  with_tool(map, nests: nests, () => {
    expect run_command(
      "map.asc --nests nests.csv --nest-reach 0 --window-base 0 --window-slope 0 --smooth 0"
    ) == CommandResult { stdout }
  })
}

test "a heading alone means no nests" with scenarios {
  nests = "nest,x,y\n"
  stdout = """
    Map of 10 by 7 cells of 2 m: 2 trees (1 tall), 1 gap

    tree        x        y  height m  crown m²  notes
       1  1005.00  2009.00     40.00    120.00  tall, edge
       2  1015.00  2009.00     18.00     28.00

    gap        x        y  area m²  notes
      1  1015.00  2001.00    88.00  edge

    Nests: 0. Nest trees: 0 (0 tall)

    """
  with_tool(nest_map, nests: nests, () => {
    expect run_command("map.asc --nests nests.csv --smooth 0") == CommandResult { stdout }
  })
}

test "a nest reaches 3 m unless it's told otherwise" with scenarios {
  with_tool(nest_map, nests: "nest,x,y\na,1005,2002\nb,1005,2001.99\n", () => {
    for (option, count) in [("", 1), ("--nest-reach 2.99", 0), ("--nest-reach 100", 2)] {
      report = run_command("map.asc --nests nests.csv --smooth 0 {option}").stdout
      expect report.count("near crown") == count
    }
  })
}

test "each of many lines gets its own nest" with scenarios {
  lines = "line,x,y\n" + List.filled_by(70, n => "L{n},{n},0\nL{n},{n},1\n").join("")
  nests = "nest,x,y\n" + List.filled_by(70, n => "N{n},{n},0\n").reversed().join("")
  with_tool(nest_map, lines: lines, nests: nests, () => {
    sections =
      run_command("map.asc lines.csv --nests nests.csv").stdout.split_text("\nLine ").list()
    expect sections.size == 71
    for n, section in sections[1..] {
      expect section.starts_with("L{n},") and section.ends_with(" N{n}\n")
      expect section.contains("\nNests: 1 (1000.0 per km). ")
    }

    rows = csv.rows(run_command("map.asc lines.csv --nests nests.csv --format csv").stdout, ',')
    expect rows[1..].map(row => "{row[0]} {row[6]}") == List.filled_by(70, n => "L{n} N{n}")
  })
}

test "a nest's name can't control the terminal" with scenarios {
  with_tool(nest_map, nests: "nest,x,y\n\"a\u{1b}\nb\",0,0\n", () => {
    expect run_command("map.asc --nests nests.csv").stdout.ends_with("  a\u{fffd}\u{fffd}b\n")
  })
}

// ## CSV

test "CSV has each nest after its line's gaps, and counts a tree's nests on any line"
    with scenarios {
  lines = "line,x,y\nWest,1006,2004\nWest,1006,2010\nEast,1012,2010\nEast,1012,2004\n"
  nests = """
    Y,age,Nest,X
    2007,old,Between,1009
    2009,fresh,"Big, fresh",1009.5
    2007,old,Twin,1003
    2009.25,old,Small,1015
    2013,old,Far,1001
    2001,old,Low,1001
    """
  stdout = """
    line,along_m,along_end_m,offset_m,side,kind,id,x,y,height_m,area_m2,is_tall,is_at_edge,tree_id,place,nest_count,wkt
    West,5.00,,1.00,left,tree,1,1005,2009,40.00,120.00,true,true,,,4,POINT (1005 2009)
    West,3.00,,3.00,right,nest,Between,1009,2007,40.00,120.00,true,true,1,in crown,,POINT (1009 2007)
    West,3.00,,3.00,left,nest,Twin,1003,2007,40.00,120.00,true,true,1,in crown,,POINT (1003 2007)
    East,1.00,,3.00,left,tree,2,1015,2009,18.00,28.00,false,false,,,1,POINT (1015 2009)
    East,0.00,6.00,1.00,left,gap,1,1015,2001,,88.00,,true,,,,"POLYGON ((1012 2012, 1016 2012, 1016 2010, 1018 2010, 1018 2008, 1016 2008, 1016 2006, 1012 2006, 1012 2004, 1010 2004, 1010 2000, 1020 2000, 1020 2014, 1012 2014, 1012 2012), (1016 2002, 1014 2002, 1014 2004, 1016 2004, 1016 2002))"
    East,0.75,,3.00,left,nest,Small,1015,2009.25,18.00,28.00,false,false,2,in crown,,POINT (1015 2009.25)
    East,1.00,,2.50,right,nest,"Big, fresh",1009.5,2009,40.00,120.00,true,true,1,in crown,,POINT (1009.5 2009)
    ,,,,,nest,Far,1001,2013,40.00,120.00,true,true,1,in crown,,POINT (1001 2013)
    ,,,,,nest,Low,1001,2001,,,,,,no crown,,POINT (1001 2001)

    """
  with_tool(nest_map, lines: lines, nests: nests, () => {
    expect run_command(
      "map.asc lines.csv --nests nests.csv --distance 4 --format csv --smooth 0"
    ).stdout == stdout
  })
}

test "CSV without lines has the nests last, with ties and the reach as in the text" with scenarios {
  map = "ncols 13\nnrows 1\nxllcorner 0\nyllcorner 0\ncellsize 1\n20 18 0 0 0 0 31 33 35 0 0 0 0\n"
  nests = """
    nest,x,y
    tie,4,0.5
    nearer east,4.01,0.5
    at the reach,11,0.5
    past the reach,11.01,0.5
    """
  stdout = """
    line,along_m,along_end_m,offset_m,side,kind,id,x,y,height_m,area_m2,is_tall,is_at_edge,tree_id,place,nest_count,wkt
    ,,,,,tree,1,0.5,0.5,20.00,2.00,false,true,,,1,POINT (0.5 0.5)
    ,,,,,tree,2,8.5,0.5,35.00,3.00,true,true,,,2,POINT (8.5 0.5)
    ,,,,,nest,tie,4,0.5,20.00,2.00,false,true,1,near crown,,POINT (4 0.5)
    ,,,,,nest,nearer east,4.01,0.5,35.00,3.00,true,true,2,near crown,,POINT (4.01 0.5)
    ,,,,,nest,at the reach,11,0.5,35.00,3.00,true,true,2,near crown,,POINT (11 0.5)
    ,,,,,nest,past the reach,11.01,0.5,,,,,,no crown,,POINT (11.01 0.5)

    """
  with_tool(map, nests: nests, () => {
    expect run_command("map.asc --nests nests.csv --nest-reach 2.5 --format csv --smooth 0").stdout
      == stdout
  })
}

test "an odd name or a negative point keeps its cell, and can't run as a formula" with scenarios {
  name = each("=A1", "-x", "a,b", "a\"b", "a\nb", "a;@b", "é")
  cell = "\"{name.replace("\"", "\"\"")}\""
  lines = "line,x,y\n{cell},1014,2004\n{cell},1014,2010\n"
  with_tool(nest_map, lines: lines, nests: "nest,x,y\n{cell},1005,2009\nfar,-5,-0.5\n", () => {
    report = run_command("map.asc lines.csv --nests nests.csv --smooth 0 --format csv").stdout
    rows = csv.rows(report, ',')
    expect rows.all(row => row.size == 17)
    expect rows[1..].map(row => (row[5], row[15]))
      == [("tree", "1"), ("tree", "0"), ("gap", ""), ("nest", ""), ("nest", "")]
    expect rows[4][6] == rows[1][0] and csv.unescape_formula(rows[4][6]) == name
    expect not rows[4][6].starts_with("=")
    expect rows[5].join("|") == "|||||nest|far|-5|-0.5||||||off map||POINT (-5 -0.5)"
  })
}

test "CSV quotes a row from its first odd name on" with scenarios {
  lines = "line,x,y\n=A1,2,2\n=A1,6,2\n"
  nests = "nest,x,y\n+K1,1.25,3\n\"K2, \"\"old\"\"\",4.25,1\n@K3,20,20\n"
  stdout = """
    line,along_m,along_end_m,offset_m,side,kind,id,x,y,height_m,area_m2,is_tall,is_at_edge,tree_id,place,nest_count,wkt
    "'=A1","0.00","","0.71","left","tree","1","1.5","2.5","32.00","12.00","true","true","","","1","POINT (1.5 2.5)"
    "'=A1","4.00","","0.71","left","tree","2","6.5","2.5","18.00","12.00","false","true","","","1","POINT (6.5 2.5)"
    "'=A1","1.50","2.50","0.50","left","gap","1","3.5","3.5","","8.00","","true","","","","POLYGON ((3 0, 5 0, 5 4, 3 4, 3 0))"
    "'=A1","0.00","","1.25","left","nest","'+K1","1.25","3","32.00","12.00","true","true","1","in crown","","POINT (1.25 3)"
    "'=A1","2.25","","1.00","right","nest","K2, ""old""\","4.25","1","18.00","12.00","false","true","2","near crown","","POINT (4.25 1)"
    ,,,,,nest,"'@K3","20","20","","","","","","off map","","POINT (20 20)"

    """
  with_tool(two_tree_map, lines: lines, nests: nests, () => {
    expect run_command(
      "map.asc lines.csv --nests nests.csv --format csv --smooth 0 --distance 2 --min-gap 4"
    ) == CommandResult { stdout }
  })
}

test "CSV quotes a row from its first negative coordinate on" with scenarios {
  map = two_tree_map.replace("xllcorner 0\nyllcorner 0", "xllcorner -4\nyllcorner -2")
  stderr = "treetops: warning: line A: the strip along this line isn't all on the map\n"
  lines = "line,x,y\nA,-4,0\nA,4,0\n"
  nests = "nest,x,y\nK1,-2.75,1\nK2,2.5,-1.5\n"
  stdout = """
    line,along_m,along_end_m,offset_m,side,kind,id,x,y,height_m,area_m2,is_tall,is_at_edge,tree_id,place,nest_count,wkt
    A,1.50,,0.50,left,tree,1,"-2.5","0.5","32.00","12.00","true","true","","","1","POINT (-2.5 0.5)"
    A,6.50,,0.50,left,tree,2,2.5,0.5,18.00,12.00,false,true,,,1,POINT (2.5 0.5)
    A,3.50,4.50,0.50,left,gap,1,"-0.5","1.5","","8.00","","true","","","","POLYGON ((-1 -2, 1 -2, 1 2, -1 2, -1 -2))"
    A,1.25,,1.00,left,nest,K1,"-2.75","1","32.00","12.00","true","true","1","in crown","","POINT (-2.75 1)"
    A,6.50,,1.50,right,nest,K2,2.5,"-1.5","18.00","12.00","false","true","2","in crown","","POINT (2.5 -1.5)"

    """
  with_tool(map, lines: lines, nests: nests, () => {
    expect run_command(
      "map.asc lines.csv --nests nests.csv --format csv --smooth 0 --distance 2 --min-gap 4"
    ) == CommandResult { stdout, stderr }
  })
}

test "CSV writes a nest's -0 as 0, whatever came before it" with scenarios {
  with_tool(nests: "nest,x,y\na,1,1\nb,-0,-0\n", () => {
    expect run_command("map.asc --nests nests.csv --format csv").stdout
      .ends_with("\n,,,,,nest,b,0,0,,,,,,off map,,POINT (0 0)\n")
  })
}
