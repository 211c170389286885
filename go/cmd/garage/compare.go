package main

import (
	"bufio"
	"context"
	"fmt"
	"io"
	"text/tabwriter"

	"parking"
)

func runComparison(file io.Writer, grid parking.Grid) error {
	ctx := context.Background()
	older, err := parking.Probe(ctx, grid, fee)
	if err != nil {
		return err
	}
	defer older.Close()
	newer, err := parking.Probe(ctx, grid, changedFee)
	if err != nil {
		return err
	}
	defer newer.Close()
	comparison, err := parking.Compare(ctx, older, newer)
	if err != nil {
		return err
	}
	defer comparison.Close()

	out := bufio.NewWriter(file) // It keeps the first error of any write, for Flush to return.
	layout := layoutFor(grid)
	stays := comparison.Stays
	fmt.Fprintf(out, "Stays: %d dearer, %d cheaper, %d the same, %d newly failed, %d newly quoted, %d failed in both\n",
		stays.Dearer, stays.Cheaper, stays.Same, stays.NewlyFailed, stays.NewlyQuoted, stays.FailedInBoth)
	fmt.Fprintln(out, "Largest rise:", feeChange(layout, comparison.LargestRise))
	fmt.Fprintln(out, "Largest cut:", feeChange(layout, comparison.LargestCut))

	fmt.Fprintf(out, "\nChanged prices, for times on the %s grid only\n", length(grid.Step))
	if err := printChanges(out, layout, comparison); err != nil {
		return err
	}
	for _, verdict := range []parking.Verdict{
		parking.New, parking.Larger, parking.Unsure, parking.Smaller, parking.Mended, parking.Unchanged,
	} {
		if err := printVerdict(out, layout, comparison, verdict); err != nil {
			return err
		}
	}
	return out.Flush()
}

func feeChange(layout timeLayout, change *parking.FeeChange) string {
	if change == nil {
		return "none"
	}
	return fmt.Sprintf("%v on %s, from %v to %v", change.Size, layout.times(change.Entry, change.Exit), change.Old, change.New)
}

func printChanges(out io.Writer, layout timeLayout, comparison *parking.Comparison) error {
	table, err := comparison.Table()
	if err != nil {
		return err
	}
	columns := tabwriter.NewWriter(out, 0, 0, 2, ' ', 0)
	fmt.Fprintln(columns, "entry\texit\tlength\told fee\tnew fee")
	for _, change := range table {
		fmt.Fprintf(columns, "%s\t%s\t%s\n", limits(layout, change.New), price(change.Old), price(change.New))
	}
	return columns.Flush()
}

// printVerdict prints the verdict's count, and its first oddity, if it has one.
func printVerdict(out io.Writer, layout timeLayout, comparison *parking.Comparison, verdict parking.Verdict) error {
	fmt.Fprintf(out, "\nOddities that are %v: %d\n", verdict, comparison.Verdicts[verdict])
	if verdict == parking.Unchanged {
		return nil
	}
	for first, err := range comparison.Oddities(verdict) {
		if err != nil {
			return err
		}
		fmt.Fprintf(out, "The first is %v on %s\n", first.Kind, layout.times(first.Entry, first.Exit))
		printSaving(out, layout, "Old", first.Old)
		printSaving(out, layout, "New", first.New)
		break
	}
	return nil
}

func printSaving(out io.Writer, layout timeLayout, report string, oddity *parking.Oddity) {
	if oddity == nil {
		fmt.Fprintf(out, "%s saving: none\n", report)
		return
	}
	fmt.Fprintf(out, "%s saving: %v\n", report, oddity.Saving)
	printOddity(out, layout, *oddity)
}
