h3, blockquote { min-width: 0; overflow-wrap: anywhere }
blockquote { display: -webkit-box; -webkit-box-orient: vertical; -webkit-line-clamp: 3; overflow: hidden }
