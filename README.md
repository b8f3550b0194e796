# tablesplit
A Stet package that factors one large decision table into smaller chained tables.
