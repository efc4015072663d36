# Short Shipments Shared Down

An HTTP service on Postgres that follows relief requests up through the offices that combine them,
and shares a short delivery back down to the sites that first asked.
