// The link that the page was loaded with. It's read here, once, before the address is rewritten.
import router
import ../text/link { Link }

pub var link = Link.read(name => router.query(name))

// While a link waits for her files, the address stays as it came.
pub var awaiting_address = router.with_current_query("?experiment=own")
