# midpage

Makes screen-sized pages forward and backward from any place in a long text, without laying out
everything that comes before it.
