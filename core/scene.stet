// All that a search may read, whether it's for an edit or for a hint.
import ./catalog { Catalog }
import ./grid { Grid }
import ./machines { Machines }

pub data Scene { catalog: read Catalog, grid: read Grid, machines: read Machines }
