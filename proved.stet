// No module imports the laws in core/lifetime.stet, so this has a release prove them too.

import ./core/host { Host }
import ./core/layout { Layout }
import ./core/lifetime { Call, Recorded }

// This has the claims proved for a host that does keep a history.
pub fn live_on_record<H: Host>(layout: Layout, calls: [Call], edit host: Recorded<H>) {
  _ = lifetime.live_and_clean_up(layout, layout, calls, edit host)
}
