// A plant's layout and its weighings. Machines, streams and materials refer to each other by their
// positions in the plant's lists.
import graph

// These ranges keep every square and quotient in the arithmetic within the range of a float.
pub type Reading = F64 where -1e50 <= it <= 1e50
pub type Uncertainty = F64 where 1e-50 <= it <= 1e50

// Where a stream begins or ends. Nothing has to balance outside the plant.
pub type Place = outside | machine(Size)

pub data Stream { name: Text, source: Place, target: Place }

// The part of a stream that's weighed or reported. The total is the sum of all the materials.
pub type Part = total | material(Size)

pub data FlowId { stream: Size, part: Part }

pub data Weighing {
  stream: Size,
  part: Part,
  reading: Reading,
  uncertainty: Uncertainty,  // one standard deviation
  scale: Text? = none,
  line_number: Int = 0,
}

pub fn Weighing.flow(self) -> FlowId { FlowId { stream: @stream, part: @part } }

pub type FigureKind = purity | recovery
pub type Side = at_least | at_most

pub data Target { side: Side, percent: F64, wording: Text = "" }

// A ratio that the report is to give: the sum of the top flows over the sum of the bottom ones.
pub data Figure {
  kind: FigureKind,
  top: List<FlowId>,
  bottom: List<FlowId>,
  target: Target? = none,
  wording: Text = "",  // the line's words, up to the target
  line_number: Int = 0,
}

pub data Plant {
  unit: Text? = none,
  materials: List<Text> = [],
  machines: List<Text> = [],
  streams: List<Stream> = [],
  weighings: List<Weighing> = [],
  figures: List<Figure> = [],
}

// A plant that declares no materials carries one, which is only weighed and reported as the total.
pub fn Plant.material_count(self) -> Size { max(@materials.size, 1) }

pub fn Plant.materials_in(self, part: Part) -> List<Size> {
  match part {
    :total => List.filled_by(@material_count(), material => material)
    :material(material) => [material]
  }
}

// The parts that are reported for each stream.
pub fn Plant.parts(self) -> List<Part> {
  claim result.size == @materials.size + 1 and result[0] is :total
  claim every material in 0..@materials.size { result[material + 1] == :material(material) }

  var parts: List<Part> = [:total]
  for material in 0..@materials.size { parts.push(:material(material)) }
  parts
}

pub fn Plant.part_name(self, part: Part) -> Text {
  match part {
    :total => "total"
    :material(material) => @materials[material]
  }
}

// Returns a name such as "feed total".
pub fn Plant.flow_name(self, flow: FlowId) -> Text {
  "{@streams[flow.stream].name} {@part_name(flow.part)}"
}

// Returns a stream that no steady flow can use, because what enters it could never leave the plant
// or come back around, or because nothing can get to it. Balancing would force such a stream to
// zero and then blame its scale, when the mistake is in the layout.
pub fn Plant.find_stranded_stream(self) -> Size? {
  edges = @streams.map(stream => (node(stream.source), node(stream.target)))
  layout = graph.Graph.from_edges(@machines.size + 1, edges)
    else panic("every stream ends at one of the plant's machines, or outside")
  loops = layout.strongly_connected_components().labels
  edges.find_where(((source, target)) => loops[source] != loops[target])
}

fn node(place: Place) -> Int {
  match place {
    :outside => 0
    :machine(machine) => machine + 1
  }
}
