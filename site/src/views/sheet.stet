// A copy, as a sheet of paper. This adds no words of its own, since they wouldn't have been
// censored.
import ../rules/copies { Reader }
import ../rules/lines { Line, Row }
import ./controls { hue_of }

pub view Sheet(reader: Reader, rows: List<Row>) {
  <article class="paper light" data-reader={reader} aria-label={reader.label}>
    for i, row in rows key i {
      match row.layout {
        :title => <h3><Words line={row.line}/></h3>
        :heading => <h4><Words line={row.line}/></h4>
        else => <p data-layout={row.layout}><Words line={row.line}/></p>
      }
    }
  </article>
}

view Words(line: Line) {
  for i, piece in line.pieces key i {
    match piece.style {
      :plain => "{piece.text}"
      :lead => <span class="caption">{piece.text}</span>
      :person(number) => <b data-hue={hue_of(number)}>{piece.text}</b>
      :unsure => <b class="unsure">{piece.text}</b>
      :blank => <b>{piece.text}</b>
    }
  }
}
