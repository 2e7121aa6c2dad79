// Says why an hour got the suggestion that it did, or none.
import ./advice { Advice, Footing, Limit, Pace, Verdict, footing_of, is_held_back }
import ./campaign { Campaign }
import ./schedule { Schedule }
import ./week { Slot, day_of }

pub type Reason =
  // The hour keeps its bid, because of its footing.
  | unseen
  | thin
  | off
  | no_cost
  | no_sales
  // It would have kept its painted bid, but that's beyond the limit.
  | pulled_back
  // Its bid comes from its return at the day's pace, or would have but for the limit.
  | from_return(Pace)
  | held_back(Pace)
  // Its day is left alone, for one of the Verdict's two reasons.
  | no_more_profit(is_limited: Bool)
  | stops_spending(is_limited: Bool)

// `advice` is what was suggested for this campaign, painted schedule and limit.
pub fn reason_for(
  campaign: Campaign,
  painted: Schedule,
  limit: Limit,
  advice: Advice,
  slot: Slot,
) -> Reason {
  weigh(
    footing_of(campaign, campaign.report.totals(), slot, painted.bids[slot]),
    advice.verdicts[Int(day_of(slot))],
    is_held_back(campaign, painted, slot, limit),
  )
}

// The first row that matches gives the reason.
table weigh(footing: Footing, verdict: Verdict, is_limited: Bool) -> Reason {
  :unseen               | _               | _     => :unseen
  :thin                 | _               | _     => :thin
  :off                  | _               | _     => :off
  :no_cost              | _               | false => :no_cost
  _                     | :no_more_profit | _     => :no_more_profit(is_limited)
  _                     | :stops_spending | _     => :stops_spending(is_limited)
  :no_cost or :no_sales | :paced(_)       | true  => :pulled_back
  :no_sales             | :paced(_)       | false => :no_sales
  :pooled_return(_)     | :paced(pace)    | true  => :held_back(pace)
  :pooled_return(_)     | :paced(pace)    | false => :from_return(pace)
}
