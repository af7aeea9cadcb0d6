// A school that's small enough to work out by hand, for the other modules' tests.
import ./school { Files }

pub fn tiny_files() -> Files {
  Files {
    periods: "period\n1\n2\n3\n4\n",
    teachers: "teacher\nAdams\nBaker\nChen\n",
    rooms: "room,seats\nLab,24\nHall,2\n101,2\n",
    sections: """
      section,course,teacher,room,length
      CHEM,Chemistry,Adams,Lab,2
      BAND,Band,Baker,Hall,1
      ART,Art,Adams,Hall,1
      ALG-1,Algebra,Chen,101,1
      ALG-2,Algebra,Chen,101,1
      """,
    requests: """
      student,course
      S1,Algebra
      S1,Chemistry
      S1,Band
      S2,Band
      S2,Algebra
      S3,Art
      S3,Algebra
      """,
  }
}
