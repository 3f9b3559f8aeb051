// One berth's page, as it reads at one time.
import ./entries { Berth }

pub data Page { berth: Berth }
