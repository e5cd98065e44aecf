.study-title { max-width: 12rem; overflow: hidden; text-overflow: ellipsis }
