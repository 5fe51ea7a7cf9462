// The best mark for each paper, which is what the browser keeps between visits.
import json { Json }
import ./papers { course }
import ./sitting { Stars }

pub data OldMarks { best: Map<Int, Stars> = Map() }
pub OldMarks is Json

pub fn OldMarks.stars(self, paper: Int) -> Stars { @best.get(paper) else 0 }

pub fn OldMarks.enter(edit self, paper: Int, stars: Stars) {
  claim @stars(paper) == max(old @stars(paper), stars)
  claim every other: Int { other == paper or @stars(other) == (old self).stars(other) }

  if stars > @stars(paper) { @best[paper] = stars }
}

pub fn OldMarks.has_diploma(self) -> Bool { @stars(course.size) > 0 }

pub fn OldMarks.course_stars(self) -> Int {
  List.filled_by(course.size, index => Int(@stars(index + 1))).sum()
}

pub fn OldMarks.first_unpassed(self, from: Int = 1) -> Int {
  var paper = from
  while @stars(paper) > 0 { paper += 1 }

  paper
}
