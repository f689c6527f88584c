part of repairs

// Adds up, over the jobs that have reports, what `Brief.allows` says of each.
proof fn turns_keep_what_was_drawn(reports: [JobReport], stocks: [Stock], brief: Brief) {
  require are_drawn_from(stocks, brief.round)
    and keep_to_limits(stocks)
    and reports.size <= stocks.size
  require every index, report in reports { brief.allows(index, stocks[index], report) }
  claim every at in 0..brief.places.size {
    stray_gain_at(at, reports, brief.round, brief.is_in_gully)
      <= urgent_at(at, stocks[..reports.size])
      <= gain_at(at, reports)
  }

  claim every thin in 0..brief.places.size {
    if every stock in stocks { has_no_more_for(thin, stock) } {
      have_no_more_for(thin, reports, brief.round) and every at in 0..brief.places.size {
        rival_gain_at(at, thin, reports, brief.round) <= urgent_at(at, stocks[..reports.size])
      }
    }
  }

  if reports.is_empty() { return }
  last = reports.size - 1
  turns_keep_what_was_drawn(reports[..last], stocks, brief)

  prove every thin in 0..brief.places.size {
    if has_no_more_for(thin, stocks[last]) {
      is_at_limit(thickness_at(reports[last].patches, thin), brief.round[last].job.coat_limit)
        or stocks[last].left == 0
    }
  }
}
