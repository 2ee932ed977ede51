// A copy, as a sheet of paper. This adds no words of its own, since they wouldn't have been
// censored.
import ../rules/copies { Reader }
import ../rules/directions { runs_of }
import ../rules/lines { Line, Piece, Row }
import ./controls { hue_of }

pub view Sheet(reader: Reader, rows: List<Row>) {
  <article class="paper light" data-reader={reader} aria-label={reader.label}>
    for i, row in rows key i {
      match row.layout {
        :title => <h3><Words line={row.line}/></h3>
        :heading => <h4><Words line={row.line}/></h4>
        else => <p data-layout={row.layout}><Words line={row.line}/></p>
      }
    }
  </article>
}

view Words(line: Line) {
  lead = line.pieces.find_where(piece => piece.style != :lead) else line.pieces.size

  if lead > 0 {
    <span class="lead"><Runs pieces={line.pieces[..lead]}/></span>
  }
  <Runs pieces={line.pieces[lead..]}/>
}

view Runs(pieces: List<Piece>) {
  for i, run in runs_of(pieces) key i {
    <span dir={run.direction}>
      for j, placed in run.pieces key j {
        (text, direction) = (placed.piece.text, placed.direction)
        match placed.piece.style {
          :plain => "{text}"
          :lead => <span class="caption">{text}</span>
          :name => <span class="name" dir={direction}>{text}</span>
          :person(number) => <b dir={direction} data-hue={hue_of(number)}>{text}</b>
          :unsure => <b dir={direction} class="unsure">{text}</b>
          :blank => <b dir={direction}>{text}</b>
        }
      }
    </span>
  }
}
