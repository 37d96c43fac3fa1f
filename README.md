# Garden Sunlight Review

An HTTP service that works out how much sunlight a proposed building would take from shared gardens,
and sends significant losses through owner comment and design review.
