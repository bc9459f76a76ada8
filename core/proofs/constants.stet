// Between them, these constants make each call that can build or change one of our types. So a
// proof that only holds at run time fails here, and not in someone's release. MAINTAINING.md says
// why a constant needs a proof of its own.

part of proved

pub const constant_generator =
  Generator(Rules { length: 4, classes: [Class { symbols: characters("0123456789") }] })

pub const constant_campaign: Campaign = campaign_after_draws(constant_generator)

fn campaign_after_draws(generator: Generator) -> Campaign {
  var campaign = Campaign(generator, generator.draw_batch(2, size => List.filled(size, 0)))
  _ = campaign.draw(size => List.filled(size, 0))
  campaign
}
