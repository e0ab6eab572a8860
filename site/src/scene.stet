import ./spills/mess { Mess }
import ./twins/elastic { Elastic }

// All that a person has made. Everything else on the page can be worked out from it.
pub data Scene { mess: Mess = Mess(), elastic: Elastic? = none }
