// Draws the timeline, at one unit to a pixel.
import ../rules/commands { ByCommand, CommandNumber }
import ../rules/log { Row }
import ../state/camera
import ../state/player
import ../state/spotlight
import ../state/study
import ../timeline/brackets
import ../timeline/columns { Band }
import ../timeline/frame { Frame }
import ../timeline/ruler
import ../timeline/scene { Block }
import ../words

pub view Chart() {
  seen = Frame { axis: camera.line, viewport: camera.shown, width: camera.width }

  <Ruler seen={seen}/>
  <Brackets seen={seen}/>
  <line class="trunk" x2={seen.width} y1={scene.trunk_bottom + 1.0} y2={scene.trunk_bottom + 1.0}/>
  if scene.shows_commands(seen) {
    <Commands seen={seen}/>
  } else {
    <g class.dimmed={spotlight.lit is not none}><Columns seen={seen}/></g>
    if spotlight.lit is some(marks) { <g class="lit"><Columns seen={seen} only={marks}/></g> }
  }
  if player.cursor is some(number) { <Cursor seen={seen} number={number}/> }
}

view Ruler(seen: Frame) {
  ticks = ruler.ticks(seen, study.clock_offset)
  days = ruler.days(seen, study.clock_offset)
  lines = ticks + days

  <pattern
    id="hatch"
    width="5"
    height="5"
    patternUnits="userSpaceOnUse"
    patternTransform="rotate(45)"
  >
    <line class="hatching" y2="5"/>
  </pattern>
  for i, gap in ruler.gaps(seen) key i {
    <g class="gap">
      <rect x={gap.x} y="38" width={gap.width} height={scene.height} fill="url(#hatch)"/>
      if ruler.label_x(gap, lines) is some(x) {
        <text transform="translate({x + 4.0} 250) rotate(-90)">{gap.label}</text>
      }
    </g>
  }
  for i, tick in ticks key i {
    <g class="tick" transform="translate({tick.x})">
      <line y1="22" y2={scene.height}/>
      <text x="4" y="32">{tick.label}</text>
    </g>
  }
  for i, day in days key i {
    <g class="day" transform="translate({day.x})">
      if day.x > 0.0 { <line y2={scene.height}/> }
      <text x="6" y="15">{day.label}</text>
    </g>
  }
}

view Brackets(seen: Frame) {
  for bracket in brackets.place(seen, study.all_struggles, study.all_commands) {
    struggle = study.all_struggles[bracket.struggle]
    label = "{struggle.attempts.size} tries · {words.goal(struggle, study.all_steps)}"
    <g
      class="bracket"
      class.current={spotlight.struggle == struggle}
      data-tip={label}
      transform="translate({bracket.x} {bracket.y})"
    >
      <rect width={bracket.width} height={brackets.height} rx="3"/>
      if bracket.width > 22.0 {
        <text x="4" y="10">
          if bracket.width > 90.0 {
            {scene.fit(label, bracket.width)}
          } else {
            "×{struggle.attempts.size}"
          }
        </text>
      }
    </g>
  }
}

view Columns(seen: Frame, only: read ByCommand<Bool>? = none) {
  for i, column in columns.gather(seen, study.all_commands, camera.depths, only: only) key i {
    <g class="column" transform="translate({column.x})">
      for band in column.bands() {
        <rect class="fate-{band.fate.name}" y={band.y} width={column.width} height={band.height}/>
      }
      if column.depth > 0 {
        tip = scene.level_top(column.depth) + 10.0
        <path class="stem" d="M2.5 {scene.trunk_bottom + 2.0} V{tip}"/>
        <circle class="fate-undone" cx="2.5" cy={tip} r="2.75"/>
      }
    </g>
  }
}

view Commands(seen: Frame) {
  for number in seen.first()..=seen.last() {
    if scene.stem(seen, study.all_commands, camera.depths, number) is some(path) {
      <path class="stem" class.dimmed={spotlight.is_dimmed(number)} d={path}/>
    }
  }
  for number in seen.first()..=seen.last() {
    <CommandBlock block={scene.block(seen, study.all_commands, camera.depths, number)}/>
  }
}

// A command whose rows met several fates has a band for each.
view CommandBlock(block: Block) {
  command = study.command(block.number)
  step = command.first_step(study.all_steps)
  count = study.action_count(block.number)
  bands = columns.stack(command.actions, command.size(), block.height)
  fate = if bands.last() is some(top) { some(top.fate) } else { step.fate() }
  is_banded = bands.size > 1

  if is_banded { <Ink block={block} bands={bands}/> }
  <g
    class="command {words.fate_class(fate)}"
    class.dimmed={spotlight.is_dimmed(block.number)}
    data-number={block.number.shown()}
    data-tip={study.title(block.number)}
    transform="translate({block.x} {block.y})"
  >
    <g class.banded={is_banded}>
      <rect width={block.width} height={block.height} rx="2.5"/>
      if is_banded {
        for band in bands {
          <rect
            class="band fate-{band.fate.name}"
            y={band.y}
            width={block.width}
            height={band.height}
          />
        }
      }
    </g>
    if count > 1 { <path class="pile" d={scene.pile(block)}/> }
    for line, label in labels(step.row, count, block) key line {
      <text
        x="5"
        y={if line == 0 { 15 } else { 16 + line * 15 }}
        class.tool={line == 0}
        style.fill={if is_banded { "url(#ink-{block.number})" } else { none }}
      >
        {label}
      </text>
    }
  </g>
}

// A label may run across bands, so at each height it takes the color that's written on that band.
view Ink(block: Block, bands: [Band]) {
  <linearGradient id="ink-{block.number}" gradientUnits="userSpaceOnUse" x2="0" y2={block.height}>
    for band in bands.reversed() {
      <stop class="fate-{band.fate.name}" offset={band.y / block.height}/>
      <stop class="fate-{band.fate.name}" offset={(band.y + band.height) / block.height}/>
    }
  </linearGradient>
}

// Where there's little room, a count of several actions matters more than the tool.
fn labels(first: Row, count: Int, block: Block) -> List<Text> {
  (tool, is_tall) = (words.tool(first), block.height > 60.0)
  if count == 1 {
    lines: List<Text> = if is_tall {
      [tool, first.object, first.property, first.value]
    } else {
      [tool]
    }

    return lines.map(line => scene.fit(line, block.width))
  }

  number = count.with_commas()
  if not is_tall {
    return [scene.first_to_fit(["{tool} ×{number}", "×{number}"], block.width)]
  }

  [scene.fit(tool, block.width), scene.first_to_fit(["{number} actions", "×{number}"], block.width)]
}

// The command that ended the picked row or, with none picked, all the rows that were lost.
fn ended_by(number: CommandNumber) -> CommandNumber? {
  steps = if player.row is some(row) {
    study.all_steps[row..row + 1]
  } else {
    study.command(number).steps(study.all_steps)
  }

  enders = steps.filter_map(step => step.ended_by()).map(row => study.command_with(row))
  ender = try enders.first()
  if ender != number and enders.all(other => other == ender) { ender } else { none }
}

// Marks the selected command, and runs a thread from it to the command that ended it.
view Cursor(seen: Frame, number: CommandNumber) {
  live ender = ended_by(number)

  block = scene.block(seen, study.all_commands, camera.depths, number)
  (middle, right) = (block.x + block.width / 2.0, block.x + block.width)

  <g class="cursor">
    if player.is_playing {
      <rect class="future" x={right + 1.0} y="38" width={seen.width} height={scene.height}/>
    } else if @ender is some(end) {
      <path
        class="thread"
        d={scene.thread(block, scene.block(seen, study.all_commands, camera.depths, end))}
      />
    }
    <rect
      class="outline"
      x={block.x - 1.0}
      y={block.y - 1.0}
      width={block.width + 2.0}
      height={block.height + 2.0}
      rx="3"
    />
    <path class="head" d="M{middle} {block.y - 3.0} l-3 -5 h6 z"/>
  </g>
}
