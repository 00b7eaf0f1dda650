span { display: contents }
