// Where everyone is at one moment.
import ./track { Track }
import ./vector { Vector }
import ./walk { Walk }

// A dancer who is on stage. Her `place` is in centimeters.
pub data Figure { file: Size, dancer: Int, place: Vector }

pub fn figures_at(tracks: [Track], walks: [Walk], time: Int) -> List<Figure> {
  var figures = List<Figure>()
  for file, walk in walks {
    for dancer in 0..walk.dancers {
      if not walk.is_on_stage(dancer, time) { continue }
      figures.push(Figure { file, dancer, place: tracks[file].place_at(walk.along(dancer, time)) })
    }
  }

  figures
}

// The count on which the last dancer reaches her exit.
pub fn last_count(walks: [Walk]) -> Int {
  walks.map(walk => walk.exit_of(walk.dancers - 1)).max() else 1
}
