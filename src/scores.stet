// Compares the chosen decay law with the other one.
part of decay

// How badly each law fits the samples. One that can't fit them at all has an infinite score.
pub data Scores { chosen: F64, other: F64 }

// `trends` are the chambers' by the chosen law. This can't fail, since the law that wasn't chosen
// mustn't cause a refusal.
fn scores_of(chambers: [Chamber], chosen: Law, trends: [Trend], freedom: Int) -> Scores {
  chosen_score = math.sum_of(trends, trend => trend.score)
  other_score = math.sum_of(chambers, chamber => {
    chosen.other().trend(chamber.samples)?.score else F64.infinity()
  })

  // Where both laws fit exactly, rounding mustn't favor one.
  least_score = F64(freedom) * resolution * resolution
  Scores { chosen: max(chosen_score, least_score), other: max(other_score, least_score) }
}
