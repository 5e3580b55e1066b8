// How long one item has been missing from the samples.
import ../rules/report { Line }
import ../samples

pub view DryRun(line: Line) {
  live item = line.name.key()
  live run = samples.record.dry_run(@item)

  <section class="dry-run" aria-label="Dry run for {line.name.shown}">
    <dl>
      <Figure label="Dry run" value={@run.with_commas()} hint="chests in a row without it"/>
      <Figure
        label="Longest dry run"
        value={samples.record.longest_dry_run(@item).with_commas()}
        hint="in these samples"
      />
    </dl>
  </section>
}

view Figure(label: Str, value: Str, hint: Str) {
  <div>
    <dt>{label}</dt>
    <dd class="value">{value}</dd>
    <dd class="hint">{hint}</dd>
  </div>
}
