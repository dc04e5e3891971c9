// Words whose usual opposites would be wrong, because of the words beside them.
