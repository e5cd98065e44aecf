.study-title { max-width: 12rem; overflow: hidden; text-overflow: ellipsis }

/* A press on the model saves a new title, which mustn't rewrap the header and move the model. */
.steady { width: 12rem; text-align: start }
