// Schools that are small enough to work out by hand, for the other modules' tests.
import ./board { Board, Lane }
import ./school { Files }

// The tiny school's sections.
pub const chem = 0
pub const band = 1
pub const art = 2
pub const algebra_1 = 3
pub const algebra_2 = 4

pub type TinySection = Int where 0 <= it < 5
pub type TinyPeriod = Int where 0 <= it < 4

pub fn tiny_files() -> Files {
  Files {
    periods: "period\n1\n2\n3\n4\n",
    teachers: "teacher\nAdams\nBaker\nChen\n",
    rooms: "room,seats\nLab,24\nHall,2\n101,2\n",
    sections: """
      section,course,teacher,room,length
      CHEM,Chemistry,Adams,Lab,2
      BAND,Band,Baker,Hall,1
      ART,Art,Adams,Hall,1
      ALG-1,Algebra,Chen,101,1
      ALG-2,Algebra,Chen,101,1
      """,
    requests: """
      student,course
      S1,Algebra
      S1,Chemistry
      S1,Band
      S2,Band
      S2,Algebra
      S3,Art
      S3,Algebra
      """,
  }
}

// Two singles with their own teachers and rooms, and one student who asks for both.
pub fn pair_files() -> Files {
  Files {
    periods: "period\n1\n2\n3\n",
    teachers: "teacher\nAmes\nBell\n",
    rooms: "room,seats\nR1,30\nR2,30\n",
    sections: """
      section,course,teacher,room,length
      ALG-1,Algebra,Ames,R1,1
      BIO-1,Biology,Bell,R2,1
      """,
    requests: "student,course\ns1,Algebra\ns1,Biology\n",
  }
}

pub const both_in_period_1 = "section,period\nALG-1,1\nBIO-1,1\n"

// Three singles with their own teachers and rooms. Every student asks for Algebra and one other.
pub fn trio_files(closed: Str = "") -> Files {
  Files {
    periods: "period\n1\n2\n3\n4\n",
    teachers: "teacher\nAmes\nBell\nCruz\n",
    rooms: "room,seats\nR1,30\nR2,30\nR3,30\n",
    sections: pair_files().sections + "\nCHE-1,Chemistry,Cruz,R3,1",
    requests: pair_files().requests + "s2,Algebra\ns2,Biology\ns3,Algebra\ns3,Chemistry\n",
    unavailable: "kind,name,period\n{closed}",
  }
}

pub const trio_timetable = "section,period\nALG-1,1\nBIO-1,1\nCHE-1,2\n"

// The pair, in a day whose lunch is closed. These rows follow the lunch's in unavailable.csv.
pub fn lunch_files(closed: Str = "") -> Files {
  Files {
    ..pair_files(),
    periods: "period\n1\n2\nLunch\n3\n4\n",
    unavailable: "kind,name,period\nschool,,Lunch\n{closed}",
  }
}

// Rows for `lunch_files`. Two of them close period 3 to ALG-1.
pub const part_time_ames = "teacher,Ames,4\nroom,R1,3\nTeacher, ames ,3"

pub fn with_ames_teaching_both(files: Files) -> Files {
  Files { ..files, sections: files.sections.replace("Bell", "Ames") }
}

pub fn with_double_biology(files: Files) -> Files {
  Files { ..files, sections: files.sections.replace("R2,1", "R2,2") }
}

// Places the first sections in these lanes.
pub fn board_of(files: Files, lanes: List<Lane>) -> Board {
  var board = Board.new(school.parse(files))
  for id, lane in lanes {
    if lane is some(first) { board.place(id, first) }
  }

  board
}

pub fn tiny_board(lanes: List<Lane>) -> Board { board_of(tiny_files(), lanes) }

// Band and the only placed section of Algebra are both in period 3.
pub fn clashing_board() -> Board { tiny_board([0, 2, 3, 2, none]) }

// Makes a board from generated input, by trying each placement and going on if it's refused.
pub fn tiny_board_after(attempts: [(TinySection, TinyPeriod)]) -> Board {
  var board = tiny_board([])
  for (id, first) in attempts {
    board.place(id, first) catch _ {}
  }

  board
}
