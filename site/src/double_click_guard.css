div { display: contents; }
