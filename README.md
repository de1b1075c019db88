# Mail for Moving Islanders

A mail boat service that sends each item to where its recipient will be when the boat arrives. It's an HTTP API on Postgres, written in Stet.
